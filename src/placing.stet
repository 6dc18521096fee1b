// Chooses the troughs. `holders` has an item for each of the deck's slots: the index of the demand
// that's there, or none if it's free. `demands` is largest first.
part of plan

spec fn all_suit(holders: [Size?], demands: [Demand], slots: [Slot]) -> Bool {
  holders.size == slots.size and every at, each in holders {
    if each is some(holder) { holder < demands.size and demands[holder].suits(slots[at]) }
  }
}

// The holders all come before `next`, and none has two troughs.
spec fn are_earlier_ones(holders: [Size?], next: Int) -> Bool {
  every each in holders {
    if each is some(holder) { holder < next and holders.count_of(each) == 1 }
  }
}

// Of the free troughs that suit the demand, finds the first with the least dead volume, since that
// much reagent is thrown away.
fn best_free(holders: [Size?], demand: Demand, slots: [Slot]) -> Size? {
  proved require holders.size == slots.size
  claim if result is some(at) {
    at < slots.size and holders[at] is none and demand.suits(slots[at])
  }

  claim if result is none {
    every at, slot in slots { holders[at] is not none or not demand.suits(slot) }
  }

  var best: Size? = none
  for at, slot in slots {
    if holders[at] is none and demand.suits(slot) {
      if best is some(other) and slots[other].trough.dead_volume <= slot.trough.dead_volume {
        continue
      }

      best = at
    }
  }

  best
}

// Of the links that reach a free trough, finds one with the least dead volume.
fn best_end(links: [moves.Link], holders: [Size?], slots: [Slot]) -> Size? {
  last =
    try links.find_min_by(link => (holders[link.at] is not none, slots[link.at].trough.dead_volume))
  if holders[links[last].at] is none { last } else { none }
}

fn suited_to(demand: Demand, slots: [Slot]) -> List<Size> {
  claim every at in result { at < slots.size and demand.suits(slots[at]) }
  claim is_confined(demand, result, slots)

  List.filled_by(slots.size, at => Size(at)).filter(at => demand.suits(slots[at]))
}

// Gives `demands[next]` a trough, moving earlier ones if that helps, or returns false if it can't.
// A chain of moves adds just one trough to those in use, so ending it at the one with the least
// dead volume keeps the total the least that's possible.
fn make_room(edit holders: [Size?], demands: [Demand], next: Size, slots: [Slot]) -> Bool {
  proved require next < demands.size,
    demands.all_distinct(demand => demand.reagent),
    is_largest_first(demands)
  proved require all_suit(holders, demands, slots), are_earlier_ones(holders, next)
  claim all_suit(holders, demands, slots)
  claim every index: Size {
    holders.count_of(index) == (old holders).count_of(index) + Int(result and index == next)
  }

  claim if not result { is_crowded_out(holders, demands, next, slots) }

  demand = demands[next]

  // With no limits, it can go wherever the larger ones could move to, so moving them gains nothing.
  if demand.limits.is_empty() {
    at = best_free(holders, demand, slots) else {
      proof crowding_leaves_no_room(suited_to(demand, slots), holders, demands, next, slots)
      return false
    }

    holders[at] = next
    return true
  }

  links = moves.explore(slots.size, suited_to(demand, slots), (from, to) => {
    holders[from] is some(holder) and demands[holder].suits(slots[to])
  })

  last = best_end(links, holders, slots) else {
    proof crowding_leaves_no_room(links.map(link => link.at), holders, demands, next, slots)
    return false
  }

  holders[links[last].at] = next
  moves.rotate(edit holders, links, last)
  true
}

// Gives `demands[next]` the least dead volume, and then the earliest row, that it can have without
// moving an earlier demand or changing the total. Layouts with the least total all leave the same
// dead volumes unused, so a trough may only be filled if one with the same dead volume is emptied.
fn settle(edit holders: [Size?], demands: [Demand], next: Size, slots: [Slot]) {
  proved require next < demands.size, all_suit(holders, demands, slots)
  claim all_suit(holders, demands, slots) and is_permutation(holders, old holders)

  home = holders.find(next) else panic("every demand has a trough")
  var better = suited_to(demands[next], slots)
  better.retain(at => {
    (slots[at].trough.dead_volume, at) < (slots[home].trough.dead_volume, home)
      and not (holders[at] is some(holder) and holder < next)
  })

  better.sort_by(at => slots[at].trough.dead_volume)
  links = moves.explore(slots.size, better, (from, to) => match holders[from] {
    some(holder) => holder > next and demands[holder].suits(slots[to])
    none => slots[from].trough.dead_volume == slots[to].trough.dead_volume
  })

  if links.find_where(link => link.at == home) is some(last) {
    moves.rotate(edit holders, links, last)
  }
}

// Fails with each demand that can't be placed along with the earlier ones that were.
fn choose_troughs(demands: [Demand], slots: [Slot]) -> List<Size?> {
  proved require demands.all_distinct(demand => demand.reagent), is_largest_first(demands)
  claim if succeeds {
    all_suit(result, demands, slots)
      and every index in 0..demands.size { result.count_of(index) == 1 }
  }

  claim if fails NoRoom { unplaced, .. } {
    unplaced.size > 0 and every named in unplaced { is_shut_out(named, demands, slots, unplaced) }
  }

  var holders: List<Size?> = List.filled(slots.size, none), unplaced = List<Demand>()
  for next, demand in demands {
    // Each earlier demand has one trough that suits it, or else it's named.
    invariant all_suit(holders, demands, slots) and are_earlier_ones(holders, next)
    invariant every index in 0..next {
      holders.has(index) == every each in unplaced { each.reagent != demands[index].reagent }
    }

    invariant every named in unplaced { is_shut_out(named, demands[..next], slots, unplaced) }

    if not make_room(edit holders, demands, next, slots) { unplaced.push(demand) }
  }

  if not unplaced.is_empty() { fail NoRoom { unplaced } }
  prove every index in 0..demands.size { holders.count_of(index) == 1 } by {
    if holders.find(index) is some(at) { prove holders.count_of(holders[at]) == 1 }
  }

  // With no limits, nothing was moved, so each demand already has the best that was left for it.
  if demands.any(demand => not demand.limits.is_empty()) {
    for next in 0..demands.size { settle(edit holders, demands, next, slots) }
  }

  holders
}
