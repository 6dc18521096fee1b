// Checks the deck, the schedule and the reagent list against each other, and fixes reagents at the
// positions that the first two give them.
import ./cells { spelling_key }
import ./deck { Deck, Slot }
import ./mistakes { Mistake, spelled_twice }
import ./sources { Origin }

// A row that names a reagent, and may say where it goes.
pub data Mention { origin: Origin, reagent: Text, position: Text? }

fn Mention.contradicts(self, earlier: Origin, take problem: Text) -> Mistake {
  Mistake { origin: @origin, problem, earlier: :row(earlier) }
}

// A reagent and its position, as the deck spells it, with the first row that says so.
pub data Fix { origin: Origin, reagent: Text, position: Text }

pub spec fn Mention.points_to(self, slot: Slot) -> Bool {
  @position is some(typed) and spelling_key(typed) == spelling_key(slot.position)
}

spec fn Mention.is_off(self, deck: Deck) -> Bool {
  @position is not none and not any slot in deck.slots { @points_to(slot) }
}

// The two spell one reagent in two ways, give one reagent two positions, or give one position two
// reagents.
spec fn clash(a: Mention, b: Mention) -> Bool {
  (spelling_key(a.reagent) == spelling_key(b.reagent) and a.reagent != b.reagent)
    or (a.position is some(here)
      and b.position is some(there)
      and (a.reagent == b.reagent) != (spelling_key(here) == spelling_key(there)))
}

// `positions` has the deck's spelling of each position, by its key.
spec fn was_said(
  mentions: [Mention],
  reagent: Str,
  position: Str,
  positions: Map<Text, Text>,
) -> Bool {
  any each in mentions {
    each.reagent == reagent
      and each.position is some(typed)
      and positions.get(spelling_key(typed)) == position
  }
}

// Returns the deck with each reagent fixed wherever a mention puts it. A mention with no position,
// such as any row of the reagent list, only has its spelling checked. Two spellings within the
// schedule have been refused by now, but this is the only check of the other two files' spellings.
pub fn check_files_and_fix_positions(deck: Deck, mentions: [Mention]) -> Deck {
  proved require deck.slots.all_distinct(slot => spelling_key(slot.position))

  // Every mistake is refused, and nothing else is.
  claim fails == any a in mentions {
    a.is_off(deck) or any b in mentions { clash(a, b) }
  }

  // The positions and troughs stay, and what's fixed is just what the mentions say.
  claim if succeeds {
    result.slots.size == deck.slots.size and every at, slot in result.slots {
      slot.position == deck.slots[at].position and slot.trough == deck.slots[at].trough
    }
  }

  claim if succeeds {
    every slot in result.slots {
      every each in mentions {
        if each.points_to(slot) { slot.fixed == each.reagent }
      }
    }
  }

  claim if succeeds {
    every slot in result.slots {
      slot.fixed is none
        or any each in mentions { slot.fixed == each.reagent and each.points_to(slot) }
    }
  }

  positions = Map.of(deck.slots, slot => (spelling_key(slot.position), slot.position))
  prove every slot in deck.slots { positions.get(spelling_key(slot.position)) == slot.position }
  prove every key, position in positions {
    key == spelling_key(position) and any slot in deck.slots { slot.position == position }
  }

  var spellings = Map<Text, Mention>()
  var by_reagent = Map<Text, Fix>(), by_position = Map<Text, Fix>()
  for done, mention in mentions {
    invariant every each in mentions[..done] {
      spellings.get(spelling_key(each.reagent))?.reagent == each.reagent
    }

    invariant every key, each in spellings {
      mentions[..done].has(each) and key == spelling_key(each.reagent)
    }

    invariant every each in mentions[..done] {
      if each.position is some(typed) {
        positions.get(spelling_key(typed)) is some(position)
          and by_reagent.get(each.reagent)?.position == position
          and by_position.get(position)?.reagent == each.reagent
      }
    }

    invariant every name, fix in by_reagent {
      was_said(mentions[..done], name, fix.position, positions)
    }

    invariant every place, fix in by_position {
      was_said(mentions[..done], fix.reagent, place, positions)
    }

    reagent = mention.reagent
    first = spellings.get_or_insert(spelling_key(reagent), mention)
    if first.reagent != reagent {
      fail mention.contradicts(first.origin, spelled_twice(reagent, first.reagent))
    }

    typed = mention.position else continue
    position = positions.get(spelling_key(typed)) else {
      problem = "\"{reagent}\" can't be fixed at \"{typed}\": the deck has no such position"
      fail Mistake { origin: mention.origin, problem }
    }

    fix = Fix { origin: mention.origin, reagent, position }
    home = by_reagent.get_or_insert(reagent, fix)
    if home.position != position {
      problem = "\"{reagent}\" is fixed at both {position} and {home.position}"
      fail mention.contradicts(home.origin, problem)
    }

    holder = by_position.get_or_insert(position, fix)
    if holder.reagent != reagent {
      problem = "\"{reagent}\" and \"{holder.reagent}\" are both fixed at {position}"
      fail mention.contradicts(holder.origin, problem)
    }
  }

  deck.with_fixed(position => by_position.get(position)?.reagent)
}
