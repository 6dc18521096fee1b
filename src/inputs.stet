// Reads the schedule, the trough types, the deck and the reagent list from CSV.
import csv
import ./cells {
  Name, NameOrBlank, Reagent, ReagentOrBlank, VolumeOrBlank, has_letter_or_digit, looks_blank,
  name_in, spelling_key, volume_in,
}
import ./cross_check { Mention }
import ./csv_file { CsvFile }
import ./deck { Deck, Slot, Trough }
import ./mistakes { Mistake, spelled_twice }
import ./reagents { Limits, Listing }
import ./schedule { Aspiration, Channels }
import ./sources { Origin }
import ./units { Nanolitres }

data AspirationRow is csv.Csv {
  reagent: Reagent,
  volume_per_channel_nl: Nanolitres,
  channels: Channels,
  position: NameOrBlank = "",
}

data TroughRow is csv.Csv { trough: Name, capacity_nl: Nanolitres, dead_volume_nl: Nanolitres }
data SlotRow is csv.Csv { position: Name, trough: Name, reagent: ReagentOrBlank = "" }

data ListingRow is csv.Csv {
  reagent: Reagent,
  overage_nl: VolumeOrBlank,
  troughs: Text,
  stock_nl: VolumeOrBlank,
}

// `mentions` has each reagent's first row, and the first that gives it each position.
pub data ScheduleFile { aspirations: List<Aspiration>, mentions: List<Mention> }

// Nothing is fixed in `deck` yet. `mentions` has each row that gives a reagent.
pub data DeckFile { deck: Deck, mentions: List<Mention> }

// `mentions` has each row. Their spellings haven't been compared yet.
pub data ReagentsFile { list: Map<Text, Listing>, mentions: List<Mention> }

// The files that a sheet is made from, before they've been checked against each other.
pub data Files { schedule: ScheduleFile, deck: DeckFile, reagents: ReagentsFile? }

// Where two of these clash, the later one is reported as the mistake.
pub fn Files.mentions(self) -> List<Mention> {
  var mentions = @deck.mentions + @schedule.mentions
  if @reagents is some(listed) { mentions += listed.mentions }
  mentions
}

// Two spellings of a name are refused. As two reagents they might put one liquid at two positions,
// and as one they might mix up "1 mM" with "1 MM". cross_check.stet would refuse them too, but only
// once every file has been read. Here they're reported in the order of the rows, like the
// schedule's other mistakes, and before any mistake in a later file.
pub fn parse_schedule(file: CsvFile) -> ScheduleFile {
  claim if succeeds {
    every a in result.aspirations {
      every b in result.aspirations {
        if spelling_key(a.reagent) == spelling_key(b.reagent) { a.reagent == b.reagent }
      }
    }
  }

  claim if succeeds {
    every each in result.aspirations { has_letter_or_digit(each.reagent) }
  }

  // So a check of the mentions' spellings covers every aspiration's.
  claim if succeeds {
    every each in result.aspirations {
      any mention in result.mentions { mention.reagent == each.reagent }
    }
  }

  var schedule = List<Aspiration>(), mentions = List<Mention>(), spellings = Map<Text, Text>()
  var positions_given = Set<(Text, Text)>()
  file.each_row<AspirationRow>((origin, row) => {
    invariant every each in schedule { spellings.get(spelling_key(each.reagent)) == each.reagent }
    invariant every _, name in spellings {
      any mention in mentions { mention.reagent == name }
    }

    invariant every pair in positions_given {
      any mention in mentions { mention.reagent == pair.0 }
    }

    key = spelling_key(row.reagent)
    is_first_use = match spellings.get(key) {
      none => true
      some(first) if first == row.reagent => false
      some(first) => fail Mistake { origin, problem: spelled_twice(row.reagent, first) }
    }

    if is_first_use { spellings[key] = row.reagent }

    position = name_in(row.position)
    is_new_position = position is some(typed) and positions_given.add((row.reagent, typed))
    if is_first_use or is_new_position {
      mentions.push(Mention { origin, reagent: row.reagent, position })
    }

    schedule.push(Aspiration {
      reagent: row.reagent,
      volume_per_channel: row.volume_per_channel_nl,
      channels: row.channels,
    })
  })

  ScheduleFile { aspirations: schedule, mentions }
}

// Returns the trough types by their spelling keys.
pub fn parse_troughs(file: CsvFile) -> Map<Text, Trough> {
  var troughs = Map<Text, Trough>()
  file.each_row<TroughRow>((origin, row) => {
    key = spelling_key(row.trough)
    if troughs.has(key) {
      fail Mistake { origin, problem: "trough \"{row.trough}\" is listed twice" }
    }

    if row.dead_volume_nl > row.capacity_nl {
      fail Mistake { origin, problem: "dead_volume_nl is more than capacity_nl" }
    }

    troughs[key] = Trough {
      name: row.trough,
      capacity: row.capacity_nl,
      dead_volume: row.dead_volume_nl,
    }
  })

  troughs
}

fn find_trough(name: Str, troughs: Map<Text, Trough>, origin: Origin) -> Trough {
  troughs.get(spelling_key(name))
    else fail Mistake { origin, problem: "\"{name}\" isn't one of the trough types" }
}

// `troughs` is what `parse_troughs` returned.
pub fn parse_deck(file: CsvFile, troughs: Map<Text, Trough>) -> DeckFile {
  // No position is there twice, even under two spellings.
  claim if succeeds {
    result.deck.slots.all_distinct(slot => spelling_key(slot.position))
  }

  var deck = Deck.new(), mentions = List<Mention>(), positions = Set<Text>()
  file.each_row<SlotRow>((origin, row) => {
    invariant every slot in deck.slots { positions.has(spelling_key(slot.position)) }
    invariant deck.slots.all_distinct(slot => spelling_key(slot.position))

    trough = find_trough(row.trough, troughs, origin)
    is_new = positions.add(spelling_key(row.position))
    if not (is_new and deck.add(Slot { position: row.position, trough })) {
      fail Mistake { origin, problem: "position \"{row.position}\" is listed twice" }
    }

    if name_in(row.reagent) is some(reagent) {
      mentions.push(Mention { origin, reagent, position: row.position })
    }
  })

  DeckFile { deck, mentions }
}

// Returns the types that a cell names, as the troughs file spells them, or none if it's blank.
fn types_in(cell: Str, troughs: Map<Text, Trough>, origin: Origin) -> Set<Text>? {
  if looks_blank(cell) { return none }
  var types = Set<Text>()
  for name in cell.split(';') {
    if looks_blank(name) {
      fail Mistake { origin, problem: "troughs has an empty type in \"{cell}\"" }
    }

    _ = types.add(find_trough(name.trim(), troughs, origin).name)
  }

  types
}

// `troughs` is what `parse_troughs` returned.
pub fn parse_reagents(file: CsvFile, troughs: Map<Text, Trough>) -> ReagentsFile {
  // A check of the mentions' spellings covers every listing's, so none is missed for its spelling.
  claim if succeeds {
    every reagent, _ in result.list {
      any mention in result.mentions { mention.reagent == reagent }
    }
  }

  var list = Map<Text, Listing>(), mentions = List<Mention>()
  file.each_row<ListingRow>((origin, row) => {
    if list.has(row.reagent) {
      first = mentions.first_where(each => each.reagent == row.reagent)
        else panic("each listing has a mention")
      problem = "\"{row.reagent}\" is listed twice"
      fail Mistake { origin, problem, earlier: :line(first.origin.line) }
    }

    limits = Limits {
      troughs: types_in(row.troughs, troughs, origin),
      stock: volume_in(row.stock_nl),
    }

    list[row.reagent] = Listing { overage: volume_in(row.overage_nl), limits }
    mentions.push(Mention { origin, reagent: row.reagent, position: none })
  })

  ReagentsFile { list, mentions }
}
