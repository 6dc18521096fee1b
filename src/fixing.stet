// Fixes reagents at the positions that the deck and the schedule give them.
import ./deck { Deck }
import ./rows { spelled_twice, spelling_key }

pub type Source = deck | schedule

// Where a row starts.
pub data Origin { file: Source, line: Int }

// A row that names a reagent, and may say where it goes.
pub data Mention { origin: Origin, reagent: Text, position: Text? }

// A row that can't be followed, and the earlier one that it contradicts, if any.
pub data Mistake { origin: Origin, problem: Text, earlier: Origin? }

fn Mention.contradicts(self, earlier: Origin, take problem: Text) -> Mistake {
  Mistake { origin: @origin, problem, earlier }
}

// A reagent and its position, as the deck spells it, with the first row that says so.
pub data Fix { origin: Origin, reagent: Text, position: Text }

// Returns the deck with each reagent fixed wherever a mention puts it.
pub fn with_fixes(deck: Deck, mentions: [Mention]) -> Deck {
  positions = Map.of(deck.slots, slot => (spelling_key(slot.position), slot.position))
  var spellings = Map<Text, Mention>()
  var by_reagent = Map<Text, Fix>(), by_position = Map<Text, Fix>()
  for mention in mentions {
    reagent = mention.reagent
    first = spellings.get_or_insert(spelling_key(reagent), mention)
    if first.reagent != reagent {
      fail mention.contradicts(first.origin, spelled_twice(reagent, first.reagent))
    }

    typed = mention.position else continue
    position = positions.get(spelling_key(typed)) else {
      problem = "\"{reagent}\" can't be fixed at \"{typed}\": the deck has no such position"
      fail Mistake { origin: mention.origin, problem, earlier: none }
    }

    fix = Fix { origin: mention.origin, reagent, position }
    home = by_reagent.get_or_insert(reagent, fix)
    if home.position != position {
      problem = "\"{reagent}\" is fixed at both {position} and {home.position}"
      fail mention.contradicts(home.origin, problem)
    }

    holder = by_position.get_or_insert(position, fix)
    if holder.reagent != reagent {
      problem = "\"{reagent}\" and \"{holder.reagent}\" are both fixed at {position}"
      fail mention.contradicts(holder.origin, problem)
    }
  }

  deck.with_fixed(position => by_position.get(position)?.reagent)
}

// The deck's rows that fix a reagent which the schedule doesn't use. Each may be a typing slip.
pub fn unused(in_deck: [Mention], in_schedule: [Mention]) -> List<Fix> {
  var used = Set<Text>()
  for mention in in_schedule { _ = used.add(mention.reagent) }
  in_deck.filter_map(mention => {
    if used.has(mention.reagent) { return none }
    Fix { origin: mention.origin, reagent: mention.reagent, position: try mention.position }
  })
}
