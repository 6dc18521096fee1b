// Chooses the troughs. `holders` has an item for each of the deck's slots: the index of the demand
// that's there, or none if it's free. `demands` is largest first.
part of plan

// Of the free troughs that suit the demand, finds the first with the least dead volume, since that
// much reagent is thrown away.
fn best_free(holders: [Size?], demand: Demand, slots: [Slot]) -> Size? {
  var best: Size? = none
  for at, slot in slots {
    if holders[at] is none and demand.suits(slot) {
      if best is some(other) and slots[other].trough.dead_volume <= slot.trough.dead_volume {
        continue
      }

      best = at
    }
  }

  best
}

fn suited_to(demand: Demand, slots: [Slot]) -> List<Size> {
  List.filled_by(slots.size, at => Size(at)).filter(at => demand.suits(slots[at]))
}

// Gives `demands[next]` a trough, moving earlier ones if that helps, or returns false if it can't.
// A chain of moves adds just one trough to those in use, so ending it at the one with the least
// dead volume keeps the total the least that's possible.
fn make_room(edit holders: [Size?], demands: [Demand], next: Size, slots: [Slot]) -> Bool {
  demand = demands[next]

  // With no limits, it can go wherever the larger ones could move to, so moving them gains nothing.
  if demand.limits.is_empty() {
    at = best_free(holders, demand, slots) else return false
    holders[at] = next
    return true
  }

  steps = moves.explore(slots.size, suited_to(demand, slots), (from, to) => {
    holders[from] is some(holder) and demands[holder].suits(slots[to])
  })

  last = steps.find_min_by(
    step => (holders[step.at] is not none, slots[step.at].trough.dead_volume)
  ) else return false
  if holders[steps[last].at] is not none { return false }
  holders[steps[last].at] = next
  moves.rotate(edit holders, steps, last)
  true
}

// Gives `demands[next]` the least dead volume, and then the earliest row, that it can have without
// moving an earlier demand or changing the total. Layouts with the least total all leave the same
// dead volumes unused, so a trough may only be filled if one with the same dead volume is emptied.
fn settle(edit holders: [Size?], demands: [Demand], next: Size, slots: [Slot]) {
  home = holders.find(next) else panic("every demand has a trough")
  var better = suited_to(demands[next], slots)
  better.retain(at => {
    (slots[at].trough.dead_volume, at) < (slots[home].trough.dead_volume, home)
      and not (holders[at] is some(holder) and holder < next)
  })

  better.sort_by(at => slots[at].trough.dead_volume)
  steps = moves.explore(slots.size, better, (from, to) => match holders[from] {
    some(holder) => holder > next and demands[holder].suits(slots[to])
    none => slots[from].trough.dead_volume == slots[to].trough.dead_volume
  })

  if steps.find_where(step => step.at == home) is some(last) {
    moves.rotate(edit holders, steps, last)
  }
}

// Fails with each demand that can't be placed along with the earlier ones that were.
fn choose_troughs(demands: [Demand], slots: [Slot]) -> List<Size?> {
  var holders: List<Size?> = List.filled(slots.size, none), unplaced = List<Demand>()
  for next, demand in demands {
    if not make_room(edit holders, demands, next, slots) { unplaced.push(demand) }
  }

  if not unplaced.is_empty() { fail NoRoom { unplaced } }

  // With no limits, nothing was moved, so each demand already has the best that was left for it.
  if demands.any(demand => not demand.limits.is_empty()) {
    for next in 0..demands.size { settle(edit holders, demands, next, slots) }
  }

  holders
}
