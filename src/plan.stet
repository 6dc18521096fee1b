// Decides which reagent goes where, and how much of it to pour.
part placing, crowding, rounding

import ./deck { Deck, Slot, Trough }
import ./moves
import ./reagents { Limits, Needs }
import ./schedule { Aspiration, drawn, drawn_so_far, draws_from, totals }
import ./units { Nanolitres }

pub data Pour { reagent: Text, fill: Nanolitres }

// What the operator does at one position. With no pour, its trough stays empty.
pub data Station { slot: Slot, pour: Pour? }

// What a run draws of one reagent, overage included, and what restricts where it goes.
pub data Demand {
  reagent: Text,
  volume: Nanolitres,
  is_fixed: Bool = false,
  limits: Limits = Limits {},
}

// The reagents that were left without a trough, largest first, and those whose totals are too
// large to count.
pub data NoRoom { unplaced: List<Demand>, uncounted: List<Text> = [] }

pub spec fn Station.holds(self, reagent: Str) -> Bool {
  @pour is some(pour) and pour.reagent == reagent
}

spec fn is_largest_first(demands: [Demand]) -> Bool {
  every i in 0..demands.size {
    every j in 0..i { demands[j].volume >= demands[i].volume }
  }
}

spec fn follows_deck(stations: [Station], deck: Deck) -> Bool {
  stations.size == deck.slots.size and every at, each in stations { each.slot == deck.slots[at] }
}

spec fn keeps_fixes(stations: [Station], deck: Deck) -> Bool {
  every station in stations {
    if station.pour is some(pour) { deck.allows(station.slot, pour.reagent) }
  }
}

// Each pour is what one of the demands needs in that trough, which suits it.
spec fn pours_meet(stations: [Station], demands: [Demand]) -> Bool {
  every station in stations {
    if station.pour is some(pour) {
      any demand in demands {
        demand.reagent == pour.reagent
          and demand.suits(station.slot)
          and pour.fill == demand.volume + station.slot.trough.dead_volume
      }
    }
  }
}

// Whether the slot would do if there were enough stock. A fixed reagent can only go in its own
// trough, and any other only where nothing is fixed.
pub fn Demand.suits_but_for_stock(self, slot: Slot) -> Bool {
  @volume <= slot.trough.usable()
    and (if @is_fixed { slot.fixed == @reagent } else { slot.fixed is none })
    and @limits.allows_type(slot.trough)
}

pub fn Demand.suits(self, slot: Slot) -> Bool {
  @limits.has_stock_for(@volume, slot.trough) and @suits_but_for_stock(slot)
}

fn largest_first(by_reagent: Map<Text, Nanolitres>, deck: Deck, needs: Needs) -> List<Demand> {
  claim result.all_distinct(demand => demand.reagent) and is_largest_first(result)
  claim every demand in result { by_reagent.get(demand.reagent) == demand.volume }
  claim every demand in result {
    every slot in deck.slots {
      demand.suits(slot) == works(deck, needs, slot, demand.reagent, demand.volume)
    }
  }

  claim every demand in result { demand.is_fixed == deck.fixes(demand.reagent) }
  claim every reagent, _ in by_reagent {
    any demand in result { demand.reagent == reagent }
  }

  fixed_reagents = Set.of(deck.slots.filter_map(slot => slot.fixed))
  demands = by_reagent.map((reagent, volume) => Demand {
    reagent,
    volume,
    is_fixed: fixed_reagents.has(reagent),
    limits: needs.limits_of(reagent),
  })

  demands.sorted_by(each => -each.volume)
}

fn place(demands: [Demand], deck: Deck) -> List<Station> {
  proved require demands.all_distinct(demand => demand.reagent) and is_largest_first(demands)
  claim if fails NoRoom { unplaced, .. } {
    unplaced.size > 0
      and every named in unplaced { is_shut_out(named, demands, deck.slots, unplaced) }
  }

  claim if succeeds { follows_deck(result, deck) and pours_meet(result, demands) }
  claim if succeeds {
    every demand in demands { result.count(station => station.holds(demand.reagent)) == 1 }
  }

  holders = choose_troughs(demands, deck.slots)
  List.filled_by(holders.size, at => {
    slot = deck.slots[at]
    demand = demands[holders[at] else return Station { slot, pour: none }]
    fill = demand.volume + slot.trough.dead_volume
    Station { slot, pour: Pour { reagent: demand.reagent, fill } }
  })
}

// Returns a station for each of the deck's positions, in the deck's order.
pub fn set_up(schedule: [Aspiration], deck: Deck, needs: Needs) -> List<Station> {
  // The stations are the deck's, so no position comes up twice, to be given two reagents.
  claim if succeeds { follows_deck(result, deck) }
  claim if succeeds { result.all_distinct(station => station.slot.position) }

  // Each fill is just what the run needs, and is within the trough's capacity.
  claim if succeeds {
    every station in result {
      if station.pour is some(pour) {
        draws_from(schedule, pour.reagent)
          and pour.fill == drawn(schedule, pour.reagent, needs) + station.slot.trough.dead_volume
          and pour.fill <= station.slot.trough.capacity
      }
    }
  }

  // Every reagent in the schedule is at exactly one position.
  claim if succeeds {
    every each in schedule { result.count(station => station.holds(each.reagent)) == 1 }
  }

  // A fixed reagent is nowhere else, and no other has its position.
  claim if succeeds { keeps_fixes(result, deck) }

  // No reagent is in a type of trough that it may not go in, or has a fill that's above its stock.
  claim if succeeds {
    every station in result {
      if station.pour is some(pour) { needs.permits(pour.reagent, station.slot.trough, pour.fill) }
    }
  }

  // It's only refused if no layout works.
  claim if fails {
    every layout: List<Text> {
      any each in schedule {
        not has_room(layout, deck, needs, each.reagent, drawn(schedule, each.reagent, needs))
      }
    }
  }

  // A refusal names reagents of the schedule. For one that's fixed, its own trough won't do. Any
  // other has no room, however the rest of the deck is set out, together with the reagents that
  // aren't fixed or named, and draw as much or more.
  claim if fails NoRoom { uncounted, .. } {
    every reagent in uncounted { drawn(schedule, reagent, needs) > Int.max_value() }
  }

  claim if fails NoRoom { unplaced, uncounted } {
    unplaced.size + uncounted.size > 0 and every named in unplaced {
      draws_from(schedule, named.reagent)
        and named.volume == drawn(schedule, named.reagent, needs)
        and if deck.fixes(named.reagent) {
          every slot in deck.slots { not works(deck, needs, slot, named.reagent, named.volume) }
        } else {
          every layout: List<Text> {
            leaves_one_out(layout, schedule, deck, needs, named, unplaced)
          }
        }
    }
  }

  run = totals(schedule, needs)
  prove every each in schedule {
    run.counted.has(each.reagent) or run.uncounted.has(each.reagent)
  }

  demands = largest_first(run.counted, deck, needs)
  uncounted = run.uncounted.keys()
  stations = place(demands, deck) catch refusal { fail NoRoom { ..refusal, uncounted } }
  if not uncounted.is_empty() { fail NoRoom { unplaced: [], uncounted } }
  stations
}

// The harm that a fill has to prevent: at whatever point the run has reached, every channel of the
// next aspiration finds its liquid above the dead volume, and the trough has never overflowed.
pub proof fn never_runs_dry(
  schedule: [Aspiration],
  deck: Deck,
  needs: Needs,
  pour_step: PourStep,
  index: Size,
) {
  require index < schedule.size
  claim if set_up(schedule, deck, needs) returns stations {
    every station in round_fills(stations, needs, pour_step) {
      if station.pour is some(pour) and pour.reagent == schedule[index].reagent {
        left = pour.fill - drawn(schedule[..index], pour.reagent, needs)
        next = schedule[index].channels
          * (schedule[index].volume_per_channel + needs.overage_of(pour.reagent))
        left - next >= station.slot.trough.dead_volume and left <= station.slot.trough.capacity
      }
    }
  }

  // What's drawn up to the end of this aspiration is part of what the fill covers.
  drawn_so_far(schedule, needs, index)
}
