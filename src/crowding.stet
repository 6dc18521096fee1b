// Why a refusal is right: if some troughs are all taken, and neither their reagents nor one more
// can go anywhere else, then no layout has room for them all. Only the proofs use this file.
part of plan

// The reagent may go there, and that volume can be drawn from a fill that's within the capacity and
// the stock.
spec fn works(deck: Deck, needs: Needs, slot: Slot, reagent: Str, volume: Int) -> Bool {
  fill = volume + slot.trough.dead_volume
  deck.allows(slot, reagent)
    and fill <= slot.trough.capacity
    and needs.permits(reagent, slot.trough, fill)
}

// `layout` is any way of setting out the deck, with a reagent's name for each position.
spec fn has_room(layout: [Text], deck: Deck, needs: Needs, reagent: Str, volume: Int) -> Bool {
  any at, slot in deck.slots {
    at < layout.size and layout[at] == reagent and works(deck, needs, slot, reagent, volume)
  }
}

// The reagent is `named`, or is one that isn't in `unplaced` and draws as much or more.
spec fn competes(reagent: Str, volume: Int, named: Demand, unplaced: [Demand]) -> Bool {
  reagent == named.reagent
    or (named.volume <= volume and every each in unplaced { each.reagent != reagent })
}

// The layout has no room for one of the reagents that aren't fixed, and compete with `named`.
spec fn leaves_one_out(
  layout: [Text],
  schedule: [Aspiration],
  deck: Deck,
  needs: Needs,
  named: Demand,
  unplaced: [Demand],
) -> Bool {
  any each in schedule {
    needed = drawn(schedule, each.reagent, needs)
    not deck.fixes(each.reagent)
      and competes(each.reagent, needed, named, unplaced)
      and not has_room(layout, deck, needs, each.reagent, needed)
  }
}

spec fn seats(layout: [Text], demand: Demand, slots: [Slot]) -> Bool {
  any at, slot in slots {
    at < layout.size and layout[at] == demand.reagent and demand.suits(slot)
  }
}

// What `leaves_one_out` says, in terms of the demands.
spec fn unseats_one(
  layout: [Text],
  demands: [Demand],
  slots: [Slot],
  named: Demand,
  unplaced: [Demand],
) -> Bool {
  any each in demands {
    not each.is_fixed
      and competes(each.reagent, each.volume, named, unplaced)
      and not seats(layout, each, slots)
  }
}

spec fn is_shut_out(named: Demand, demands: [Demand], slots: [Slot], unplaced: [Demand]) -> Bool {
  (any each in demands { identical(each, named) })
    and if named.is_fixed {
      every slot in slots { not named.suits(slot) }
    } else {
      every layout: List<Text> { unseats_one(layout, demands, slots, named, unplaced) }
    }
}

// The layout has no seat for `demands[next]`, or for one of the holders that aren't fixed.
spec fn unseats_a_rival(
  layout: [Text],
  holders: [Size?],
  demands: [Demand],
  next: Size,
  slots: [Slot],
) -> Bool {
  any index, each in demands {
    (index == next or holders.has(index)) and not each.is_fixed and not seats(layout, each, slots)
  }
}

spec fn is_crowded_out(holders: [Size?], demands: [Demand], next: Size, slots: [Slot]) -> Bool {
  next < demands.size
    and if demands[next].is_fixed {
      every slot in slots { not demands[next].suits(slot) }
    } else {
      every layout: List<Text> { unseats_a_rival(layout, holders, demands, next, slots) }
    }
}

// Every trough that suits the demand is in `group`.
spec fn is_confined(demand: Demand, group: [Size], slots: [Slot]) -> Bool {
  every at, slot in slots {
    if demand.suits(slot) { group.has(at) }
  }
}

// Every trough in `group` is taken, by a demand that can't go outside it.
spec fn is_crowded(group: [Size], holders: [Size?], demands: [Demand], slots: [Slot]) -> Bool {
  every at in group {
    at < holders.size
      and holders[at] is some(holder)
      and holder < demands.size
      and is_confined(demands[holder], group, slots)
  }
}

proof fn crowding_leaves_no_room(
  group: [Size],
  holders: [Size?],
  demands: [Demand],
  next: Size,
  slots: [Slot],
) {
  require next < demands.size, demands.all_distinct(demand => demand.reagent)
  require all_suit(holders, demands, slots), are_earlier_ones(holders, next)
  require is_crowded(group, holders, demands, slots), is_confined(demands[next], group, slots)
  claim is_crowded_out(holders, demands, next, slots)

  prove every layout: List<Text> {
    if not demands[next].is_fixed { unseats_a_rival(layout, holders, demands, next, slots) }
  } by {
    crowding_unseats_a_rival(layout, group, holders, demands, next, slots)
  }
}

proof fn crowding_unseats_a_rival(
  layout: [Text],
  group: [Size],
  holders: [Size?],
  demands: [Demand],
  next: Size,
  slots: [Slot],
) {
  require next < demands.size, demands.all_distinct(demand => demand.reagent)
  require all_suit(holders, demands, slots), are_earlier_ones(holders, next)
  require is_crowded(group, holders, demands, slots), is_confined(demands[next], group, slots)
  require not demands[next].is_fixed
  claim unseats_a_rival(layout, holders, demands, next, slots)

  // There's one more rival than there are troughs for them.
  spec open = range_list(0, slots.size).filter(at => group.has(at) and slots[at].fixed is none)
  spec rivals = open.map(at => holders[at] else next) + [next]
  spec names = open.map(at => layout.get(at) else "")
  prove open.all_distinct(at => at)
  prove holders.size == slots.size
  prove every at in open {
    0 <= at < holders.size and holders[at] is some(holder) and holder < next
  }

  prove every a in open {
    every b in open {
      if holders[a] == holders[b] { a == b }
    }
  } by {
    only_once(holders, a, b)
  }

  prove every i in 0..open.size { holders[open[i]] == rivals[i] and rivals[i] < next }
  prove every i in 0..open.size {
    every j in 0..i { open[i] != open[j] and rivals[i] != rivals[j] }
  }

  prove rivals.all_distinct(index => index)
  prove every index in rivals {
    index < demands.size and (index == next or holders.has(index))
  }

  prove every index in rivals {
    not demands[index].is_fixed and is_confined(demands[index], group, slots)
  }

  if every index in rivals { seats(layout, demands[index], slots) } {
    prove every at, slot in slots {
      if group.has(at) and slot.fixed is none { open.has(at) }
    }

    prove every index in rivals {
      any at in open { at < layout.size and layout[at] == demands[index].reagent }
    }

    pigeonhole(rivals, index => demands[index].reagent, names)
  }
}

proof fn only_once(holders: [Size?], a: Int, b: Int) {
  require 0 <= a < holders.size, 0 <= b < holders.size
  claim if holders[a] == holders[b] and holders.count_of(holders[a]) == 1 { a == b }
}
