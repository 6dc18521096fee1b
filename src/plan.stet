// Decides which reagent goes where, and how much of it to pour.
part crowding

import ./deck { Deck, Slot }
import ./reagents { Needs }
import ./schedule { Aspiration, drawn, drawn_so_far, draws_from, totals }
import ./units { Nanolitres }

pub data Pour { reagent: Text, fill: Nanolitres }

// What the operator does at one position. With no pour, its trough stays empty.
pub data Station { slot: Slot, pour: Pour? }

// What a run draws of one reagent, overage included.
pub data Demand { reagent: Text, volume: Nanolitres }

// The reagents that were left without a trough, largest first, and those whose totals are too
// large to count.
pub data NoRoom { unplaced: List<Demand>, uncounted: List<Text> = [] }

pub spec fn Station.holds(self, reagent: Str) -> Bool {
  @pour is some(pour) and pour.reagent == reagent
}

spec fn is_largest_first(demands: [Demand]) -> Bool {
  every i in 0..demands.size {
    every j in 0..i { demands[j].volume >= demands[i].volume }
  }
}

spec fn follows_deck(stations: [Station], deck: Deck) -> Bool {
  stations.size == deck.slots.size and every at, each in stations { each.slot == deck.slots[at] }
}

spec fn keeps_fixes(stations: [Station], deck: Deck) -> Bool {
  every station in stations {
    if station.pour is some(pour) { deck.allows(station.slot, pour.reagent) }
  }
}

// Each pour is what one of the demands needs in that trough, and fits there.
spec fn pours_meet(stations: [Station], demands: [Demand]) -> Bool {
  every station in stations {
    if station.pour is some(pour) {
      pour.fill <= station.slot.trough.capacity and any demand in demands {
        demand.reagent == pour.reagent
          and pour.fill == demand.volume + station.slot.trough.dead_volume
      }
    }
  }
}

// A fixed reagent can only go in its own trough, and any other only where nothing is fixed.
fn Station.can_take(self, demand: Demand, is_fixed: Bool) -> Bool {
  @pour is none
    and demand.volume <= @slot.trough.usable()
    and if is_fixed { @slot.fixed == demand.reagent } else { @slot.fixed is none }
}

// Of the troughs that can take the demand, finds the first with the least dead volume, since that
// much reagent is thrown away.
fn best_station(stations: [Station], demand: Demand, is_fixed: Bool) -> Size? {
  claim if result is some(at) {
    at < stations.size and stations[at].can_take(demand, is_fixed)
  }

  claim if result is none {
    every station in stations { not station.can_take(demand, is_fixed) }
  }

  at = try stations.find_min_by(each => {
    (not each.can_take(demand, is_fixed), each.slot.trough.dead_volume)
  })

  if stations[at].can_take(demand, is_fixed) { at } else { none }
}

fn largest_first(by_reagent: Map<Text, Nanolitres>) -> List<Demand> {
  claim result.all_distinct(demand => demand.reagent) and is_largest_first(result)
  claim every demand in result { by_reagent.get(demand.reagent) == demand.volume }
  claim every reagent, _ in by_reagent {
    any demand in result { demand.reagent == reagent }
  }

  by_reagent.map((reagent, volume) => Demand { reagent, volume }).sorted_by(each => -each.volume)
}

// `demands` has to be largest first. A free trough that holds one then holds every later one, so
// no choice of trough can leave out a reagent that another choice would have made room for.
fn place(demands: [Demand], deck: Deck) -> List<Station> {
  proved require demands.all_distinct(demand => demand.reagent) and is_largest_first(demands)
  claim if fails NoRoom { unplaced, .. } {
    unplaced.size > 0 and every each in unplaced {
      demands.has(each)
        and if deck.fixes(each.reagent) {
          outgrows_home(each, deck)
        } else {
          is_crowded(demands, deck, each.volume)
        }
    }
  }

  claim if succeeds { follows_deck(result, deck) and pours_meet(result, demands) }
  claim if succeeds { keeps_fixes(result, deck) }
  claim if succeeds {
    every demand in demands { result.count(station => station.holds(demand.reagent)) == 1 }
  }

  fixed_reagents = Set.of(deck.slots.filter_map(slot => slot.fixed))
  var stations = deck.slots.map(slot => Station { slot, pour: none }), unplaced = List<Demand>()
  for done, demand in demands {
    invariant follows_deck(stations, deck) and pours_meet(stations, demands[..done])
    invariant keeps_fixes(stations, deck)
    invariant stations.count(station => station.slot.fixed is none and station.pour is not none)
      <= demands[..done].count(each => not deck.fixes(each.reagent))
    invariant if unplaced.is_empty() {
      every each in demands[..done] { stations.count(station => station.holds(each.reagent)) == 1 }
    }

    is_fixed = fixed_reagents.has(demand.reagent)
    prove is_fixed == deck.fixes(demand.reagent)
    if best_station(stations, demand, is_fixed) is some(at) {
      fill = demand.volume + stations[at].slot.trough.dead_volume
      stations[at].pour = Pour { reagent: demand.reagent, fill }
    } else {
      // Unless it's fixed, every free trough that's large enough is taken, each by an earlier
      // demand that's no smaller. With this one, those demands outnumber the troughs.
      prove if is_fixed { outgrows_home(demand, deck) }
      prove if not is_fixed {
        deck.slots.count(slot => can_supply(slot, demand.volume))
          <= stations.count(station => station.slot.fixed is none and station.pour is not none)
      }

      prove if not is_fixed {
        demands.count(each => competes(each, deck, demand.volume))
          > demands[..done].count(each => not deck.fixes(each.reagent))
      }

      unplaced.push(demand)
    }
  }

  if not unplaced.is_empty() { fail NoRoom { unplaced } }
  stations
}

// Returns a station for each of the deck's positions, in the deck's order.
pub fn set_up(schedule: [Aspiration], deck: Deck, needs: Needs) -> List<Station> {
  // The stations are the deck's, so no position comes up twice, to be given two reagents.
  claim if succeeds { follows_deck(result, deck) }
  claim if succeeds { result.all_distinct(station => station.slot.position) }

  // Each fill is just what the run needs, and is within the trough's capacity.
  claim if succeeds {
    every station in result {
      if station.pour is some(pour) {
        draws_from(schedule, pour.reagent)
          and pour.fill == drawn(schedule, pour.reagent, needs) + station.slot.trough.dead_volume
          and pour.fill <= station.slot.trough.capacity
      }
    }
  }

  // Every reagent in the schedule is at exactly one position.
  claim if succeeds {
    every each in schedule { result.count(station => station.holds(each.reagent)) == 1 }
  }

  // A fixed reagent is nowhere else, and no other has its position.
  claim if succeeds { keeps_fixes(result, deck) }

  // A refusal names reagents of the schedule. One that's fixed is too much for its own trough. Any
  // other has no room, however the rest of the deck is set out, together with all the reagents that
  // aren't fixed and draw as much or more.
  claim if fails NoRoom { uncounted, .. } {
    every reagent in uncounted { drawn(schedule, reagent, needs) > Int.max_value() }
  }

  claim if fails NoRoom { unplaced, uncounted } {
    unplaced.size + uncounted.size > 0 and every named in unplaced {
      draws_from(schedule, named.reagent)
        and named.volume == drawn(schedule, named.reagent, needs)
        and if deck.fixes(named.reagent) {
          outgrows_home(named, deck)
        } else {
          every layout: List<Text> { leaves_one_out(layout, schedule, deck, needs, named.volume) }
        }
    }
  }

  run = totals(schedule, needs)
  prove every each in schedule {
    run.counted.has(each.reagent) or run.uncounted.has(each.reagent)
  }

  demands = largest_first(run.counted)

  // This turns the count by which `place` refuses into a fact about every layout.
  prove every named in demands {
    every layout: List<Text> {
      if is_crowded(demands, deck, named.volume) {
        leaves_one_out(layout, schedule, deck, needs, named.volume)
      }
    }
  } by {
    crowding_leaves_one_out(demands, deck, named.volume, layout)
  }

  uncounted = run.uncounted.keys()
  stations = place(demands, deck) catch refusal { fail NoRoom { ..refusal, uncounted } }
  if not uncounted.is_empty() { fail NoRoom { unplaced: [], uncounted } }
  stations
}

// The harm that a fill has to prevent: at whatever point the run has reached, every channel of the
// next aspiration finds its liquid above the dead volume, and the trough has never overflowed.
pub proof fn never_runs_dry(schedule: [Aspiration], deck: Deck, needs: Needs, step: Size) {
  require step < schedule.size
  claim every station in (set_up(schedule, deck, needs) catch _ { [] }) {
    if station.pour is some(pour) and pour.reagent == schedule[step].reagent {
      left = pour.fill - drawn(schedule[..step], pour.reagent, needs)
      next = schedule[step].channels
        * (schedule[step].volume_per_channel + needs.overage_of(pour.reagent))
      left - next >= station.slot.trough.dead_volume and left <= station.slot.trough.capacity
    }
  }

  drawn_so_far(schedule, needs, step)
}
