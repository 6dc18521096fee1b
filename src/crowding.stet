// Why a refusal is right: if more reagents need a volume than there are troughs that can supply it,
// then no layout has room for them all. Fixed reagents and their troughs are left out of both
// counts. Only the proofs use this file.
part of plan

// `layout` is any way of setting out the deck, with a reagent's name for each position. This says
// that it puts the reagent where the deck allows, in a trough from which that volume can be drawn.
spec fn has_room(layout: [Text], deck: Deck, reagent: Str, volume: Int) -> Bool {
  any at, slot in deck.slots {
    at < layout.size
      and layout[at] == reagent
      and deck.allows(slot, reagent)
      and volume + slot.trough.dead_volume <= slot.trough.capacity
  }
}

// The layout has no room for some reagent that isn't fixed, and of which the run draws at least
// `volume`.
spec fn leaves_one_out(
  layout: [Text],
  schedule: [Aspiration],
  deck: Deck,
  needs: Needs,
  volume: Int,
) -> Bool {
  any each in schedule {
    needed = drawn(schedule, each.reagent, needs)
    not deck.fixes(each.reagent)
      and volume <= needed
      and not has_room(layout, deck, each.reagent, needed)
  }
}

// The reagent is fixed at a trough from which that volume can't be drawn.
spec fn outgrows_home(demand: Demand, deck: Deck) -> Bool {
  every slot in deck.slots {
    if slot.fixed == demand.reagent {
      demand.volume + slot.trough.dead_volume > slot.trough.capacity
    }
  }
}

spec fn can_supply(slot: Slot, volume: Int) -> Bool {
  slot.fixed is none and volume <= slot.trough.usable()
}

spec fn competes(demand: Demand, deck: Deck, volume: Int) -> Bool {
  not deck.fixes(demand.reagent) and volume <= demand.volume
}

// More reagents need at least this volume than there are troughs that can supply it.
spec fn is_crowded(demands: [Demand], deck: Deck, volume: Int) -> Bool {
  deck.slots.count(slot => can_supply(slot, volume))
    < demands.count(demand => competes(demand, deck, volume))
}

proof fn crowding_leaves_one_out(demands: [Demand], deck: Deck, volume: Int, layout: [Text]) {
  require demands.all_distinct(demand => demand.reagent), is_crowded(demands, deck, volume)
  claim any demand in demands {
    competes(demand, deck, volume) and not has_room(layout, deck, demand.reagent, demand.volume)
  }

  spec large = demands.filter(demand => competes(demand, deck, volume))
  spec roomy = names_with_room(layout, deck.slots, volume)
  if every demand in large { has_room(layout, deck, demand.reagent, demand.volume) } {
    pigeonhole(large, demand => demand.reagent, roomy)
  }
}

// The names that a layout gives to the troughs that can supply this volume.
spec fn names_with_room(layout: [Text], slots: [Slot], volume: Int) -> [Text] {
  claim result.size <= slots.count(slot => can_supply(slot, volume))
  claim every at, slot in slots {
    if at < layout.size and can_supply(slot, volume) { result.has(layout[at]) }
  }

  last = slots.last() else return []
  at = slots.size - 1
  before = names_with_room(layout, slots[..at], volume)
  if at < layout.size and can_supply(last, volume) { before + [layout[at]] } else { before }
}
