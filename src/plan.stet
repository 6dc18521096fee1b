// Decides which reagent goes where, and how much of it to pour.
import ./deck { Deck, Slot }
import ./schedule { Aspiration, TooMuchToCount, drawn, draws_from, totals }
import ./units { Nanolitres }

pub data Pour { reagent: Text, fill: Nanolitres }

// What the operator does at one position. With no pour, its trough stays empty.
pub data Station { slot: Slot, pour: Pour? }

// What a run draws of one reagent, overage included.
pub data Demand { reagent: Text, volume: Nanolitres }

// The reagents that were left without a trough, largest first.
pub data NoRoom { unplaced: List<Demand> }

fn Station.can_take(self, volume: Nanolitres) -> Bool {
  @pour is none and volume <= @slot.trough.usable()
}

// Of the empty troughs that are large enough, finds the first with the least dead volume, since
// that much reagent is thrown away.
fn best_station(stations: [Station], volume: Nanolitres) -> Size? {
  at = try stations.find_min_by(each => (not each.can_take(volume), each.slot.trough.dead_volume))
  if stations[at].can_take(volume) { at } else { none }
}

fn largest_first(by_reagent: Map<Text, Nanolitres>) -> List<Demand> {
  by_reagent.map((reagent, volume) => Demand { reagent, volume }).sorted_by(each => -each.volume)
}

// `demands` has to be largest first. A trough that holds one demand then holds every later one, so
// no choice of trough can leave out a reagent that another choice would have made room for.
fn place(demands: [Demand], deck: Deck) -> List<Station> {
  var stations = deck.slots.map(slot => Station { slot, pour: none }), unplaced = List<Demand>()
  for demand in demands {
    if best_station(stations, demand.volume) is some(at) {
      fill = demand.volume + stations[at].slot.trough.dead_volume
      stations[at].pour = Pour { reagent: demand.reagent, fill }
    } else {
      unplaced.push(demand)
    }
  }

  if not unplaced.is_empty() { fail NoRoom { unplaced } }
  stations
}

// Returns a station for each of the deck's positions, in the deck's order.
pub fn set_up(schedule: [Aspiration], deck: Deck, overage: Nanolitres) -> List<Station> {
  place(largest_first(totals(schedule, overage)), deck)
}
