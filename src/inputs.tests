const schedule_header = "reagent,volume_per_channel_nl,channels\n"
const troughs_header = "trough,capacity_nl,dead_volume_nl\n"

fn read_schedule(text: Str) -> ScheduleFile { parse_schedule(CsvFile.new(:schedule, text)) }
fn read_troughs(text: Str) -> Map<Text, Trough> { parse_troughs(CsvFile.new(:troughs, text)) }

fn read_deck(text: Str, troughs: Map<Text, Trough>) -> DeckFile {
  parse_deck(CsvFile.new(:deck, text), troughs)
}

fn read_reagents(text: Str, troughs: Map<Text, Trough>) -> ReagentsFile {
  parse_reagents(CsvFile.new(:reagents, text), troughs)
}

// The mistake's message from its line's number on, as in "2: channels must be 1 or more".
fn problem_in(parse: fn() fails Mistake) -> Text {
  parse() catch mistake {
    return mistake.message(_ => "file").trim_prefix("file, line ")
  }

  "none"
}

fn schedule_file_problem(text: Str) -> Text {
  problem_in(() => { _ = read_schedule(text) })
}

fn schedule_problem(rows: Str) -> Text { schedule_file_problem("{schedule_header}{rows}") }

fn aspirations_in(text: Str) -> List<Aspiration> { read_schedule(text).aspirations }

fn troughs_problem(rows: Str) -> Text {
  problem_in(() => { _ = read_troughs("{troughs_header}{rows}") })
}

fn deck_with(rows: Str) -> Deck {
  read_deck("position,trough\n{rows}", read_troughs("{troughs_header}Deep,900,50\n")).deck
}

fn deck_file_problem(text: Str) -> Text {
  problem_in(() => { _ = said_by_deck(text) })
}

fn deck_problem(rows: Str) -> Text { deck_file_problem("position,trough\n{rows}") }

test "a schedule is read as a spreadsheet saves it" {
  text = "\u{feff}Step,Channels, Reagent ,volume_per_channel_nl\r\n"
    + "1,8,\"Tris, pH 8\",50000\r\n,,,\r\n\r\n2, 1 , Enzyme , 0\r\n"
  expect aspirations_in(text) == [
    Aspiration { reagent: "Tris, pH 8", volume_per_channel: 50_000, channels: 8 },
    Aspiration { reagent: "Enzyme", volume_per_channel: 0, channels: 1 },
  ]
}

test "spaces around a cell are ignored, even if it's in quotes" {
  (before, after) = each((" ", ""), ("", " "), ("\t ", " \t"))
  text = "channels,{before}\"reagent\"{after},volume_per_channel_nl\n"
    + "8,{before}\"Tris, pH 8\"{after},{before}\"50000\"{after}\r\n"
  expect aspirations_in(text)
    == [Aspiration { reagent: "Tris, pH 8", volume_per_channel: 50_000, channels: 8 }]
}

test "a blank row is ignored, wherever it is and however many cells it has" {
  blank = "{each("", " \t", ",", ",,", " , , , ")}{each("\n", "\r\n")}"
  expect aspirations_in("\u{feff}{blank}{schedule_header}{blank}a,5,8\n{blank}")
    == [Aspiration { reagent: "a", volume_per_channel: 5, channels: 8 }]

  // It still counts as a line.
  expect schedule_problem("{blank}a,1,0") == "3: channels must be 1 or more"
  expect schedule_file_problem("{blank}reagent,channels\n")
    == "2: there's no column called volume_per_channel_nl"
}

test "a row of empty cells in quotes is blank too" {
  expect aspirations_in("{schedule_header}\"\",\" \",\"\"\n").is_empty()
  expect aspirations_in("{schedule_header},\"\n\",\n").is_empty()
  expect aspirations_in("{schedule_header},\"\u{ad}\n\",\n").is_empty()
}

test "a blank row with a line break in quotes has to follow the header, and match its length" {
  expect schedule_problem("\"\n\"\n").starts_with("2: ")
  expect schedule_file_problem(",\"\n\",\n{schedule_header}").starts_with("1: ")
}

test "a row of empty cells in quotes isn't taken for the header, or refused for its length" {
  aspirations = [Aspiration { reagent: "a", volume_per_channel: 5, channels: 8 }]
  expect aspirations_in("\"\",\"\",\"\"\r\n{schedule_header}a,5,8\n") == aspirations
  expect aspirations_in("{schedule_header}\"\"\na,5,8\n") == aspirations
}

table Spacing | typed: Str {
  nothing     | ""
  space       | " "
  tab         | "\t"
  no_break    | "\u{a0}"
  soft_hyphen | "\u{ad}"
  direction   | "\u{200e}"
}

data BlankCell { spacing: Spacing, is_quoted: Bool, is_padded: Bool }

fn BlankCell.typed(self) -> Text {
  cell: Text = if @is_quoted { "\"{@spacing.typed}\"" } else { @spacing.typed }
  if @is_padded { " {cell} " } else { cell }
}

test "a blank row changes nothing but the lines' numbers, however it's written" (
  cells: List<BlankCell>,
) {
  blank = cells.map(cell => cell.typed()).join(",") + each("\n", "\r\n")
  text = "{blank}{schedule_header}{blank}a,5,8\n{blank}"
  expect aspirations_in(text) == [Aspiration { reagent: "a", volume_per_channel: 5, channels: 8 }]
  expect schedule_file_problem("{text}a,5,0").starts_with("6: ")
}

test "a row with anything in it is never taken for a blank one" {
  row = each(",5,8", "a,,", ",,8", "a", " ,a", `","`, `",,`, `"a",,`, `""""`)
  expect schedule_problem(row).starts_with("2: ")
}

test "two columns can't have the same name" {
  expect schedule_file_problem("reagent,volume_per_channel_nl,channels,Channels\na,5,1,96\n")
    == "1: two columns have the same name"
}

test "blank headings hide no repeated one, and move no line's number" {
  blanks = each(" , ,", "\"\n\",\"\n\",", "\u{ad},\" \r\n\",")
  expect schedule_file_problem("\n{blanks}note,note,{schedule_header}")
    == "2: two columns have the same name"

  header = "\n{blanks}\"a \"\"long\"\",\nnote\",{schedule_header}"
  expect schedule_file_problem("{header},,,a,5,8\n,,,a,5,0\n")
    == "{header.count("\n") + 2}: channels must be 1 or more"
}

test "every aspiration is read as it was written, whatever its size" (
  draws: List<(Nanolitres, Channels)>,
) {
  rows = draws.map(((volume, channels)) => "a,{volume},{channels}\n")
  expect aspirations_in(schedule_header + rows.join(""))
    == draws.map(((volume_per_channel, channels)) => Aspiration {
      reagent: "a",
      volume_per_channel,
      channels,
    })
}

// What someone might type in a column that's ignored.
table Note      | typed: Str                     | is_well_quoted: Bool {
  empty         | ""                             | true
  plain         | "cold"                         | true
  quoted        | `"cold, dark, ""dry"", still"` | true
  several_lines | "\"cold, dark\n\ndry, still\"" | true
  ditto         | `"`                            | false
  spaced_ditto  | ` " `                          | false
  unclosed      | `"cold`                        | false
  unclosed_list | `"cold, dark`                  | false
  inches        | `tip 2"`                       | false
}

type Notes = List<Note> where it.size <= 4

fn line_with_note(row: Str, note: Str, column: Int) -> Text {
  var cells = row.split(',').list()
  cells.insert(column, note)
  "{cells.join(",")}\n"
}

test "whatever the notes say, a schedule is read whole or refused" (notes: Notes) {
  note_column = each(0..=3)
  var text = line_with_note("reagent,volume_per_channel_nl,channels", "note", note_column)
  var written = List<Aspiration>()
  for at, note in notes {
    text += line_with_note("r{at},{at},8", note.typed, note_column)
    written.push(Aspiration { reagent: "r{at}", volume_per_channel: at, channels: 8 })
  }

  schedule = aspirations_in(text) catch _ {
    expect notes.any(note => not note.is_well_quoted)
    return
  }

  expect schedule == written
}

test "a stray quote mark can't hide a row in the header, or in the deck" {
  expect schedule_file_problem("reagent,volume_per_channel_nl,channels,\"note\na,5,8,tip 2\"\n")
    .starts_with("1: ")
  expect deck_file_problem("position,trough,note\nA1,Deep,\"\nA2,Deep,\"\n").starts_with("2: ")
}

test "a trough is read as it was written, whatever its size" (a: Nanolitres, b: Nanolitres) {
  trough = Trough { name: "Deep", capacity: max(a, b), dead_volume: min(a, b) }
  troughs = read_troughs("{troughs_header}Deep,{trough.capacity},{trough.dead_volume}")
  expect read_deck("position,trough\nA1,Deep", troughs).deck.slots
    == [Slot { position: "A1", trough }]
}

test "a volume is a whole number of nanolitres, on at least one channel" {
  expect schedule_problem("a,1,1\na,-1,1") == "3: volume_per_channel_nl must be 0 or more"
  expect schedule_problem("a,1,0") == "2: channels must be 1 or more"
  volume = each("1.5", "1.500", "", "5 uL", "1e3", "\"1,000\"", "9223372036854775808")
  expect schedule_problem("a,{volume},1").starts_with("2: volume_per_channel_nl ")
}

test "a name can't be blank, or break the sheet's lines" {
  name = each("", "\u{a0}", "\u{200b}", "\"a\nb\"", "a\u{1b}[2J", "a\u{202e}b")
  expect schedule_problem("{name},1,1").starts_with("2: reagent ")
}

table Mark         | typed: Str  | is_letter_or_digit: Bool {
  quote            | `"`         | false
  curly_quote      | "\u{201d}"  | false
  ditto            | "\u{3003}"  | false
  double_prime     | "\u{2ba}"   | false  // Unicode calls this and the next modifier letters.
  iteration_mark   | "\u{3005}"  | false
  comma            | ","         | false
  dash             | "-"         | false
  underscore       | "_"         | false
  arrow            | "\u{2191}"  | false
  test_tube        | "\u{1f9ea}" | false
  accent           | "\u{301}"   | false
  space            | " "         | false
  invisible_letter | "\u{3164}"  | false
  small_latin      | "a"         | true
  capital_cyrillic | "\u{416}"   | true
  beta             | "\u{3b2}"   | true
  water_in_chinese | "\u{6c34}"  | true
  seven            | "7"         | true
  arabic_seven     | "\u{667}"   | true
  ethiopic_seven   | "\u{136f}"  | true
  roman_seven      | "\u{2166}"  | true
}

type Marks = List<Mark> where it.size <= 3

test "in every file, a reagent's name is taken just if it has a letter or a digit" (more: Marks) {
  marks = more + [each(Mark.all)]
  cell = "\"{marks.map(mark => mark.typed.replace(`"`, `""`)).join("")}\""
  is_blank = marks.all(mark => mark is :space | :invisible_letter)
  problem = if marks.any(mark => mark.is_letter_or_digit) {
    "none"
  } else if is_blank {
    "2: reagent must be a name, with no control characters"
  } else {
    "2: reagent must have a letter or a digit"
  }

  expect schedule_problem("{cell},1,1\n") == problem
  expect list_problem("{cell},1,,\n") == problem
  expect deck_file_problem("position,trough,reagent\nA1,Deep,{cell}\n")
    == if is_blank { "none" } else { problem }
}

test "a position or a trough type needs no letter or digit" {
  troughs = read_troughs("{troughs_header}*,900,50\n")
  expect read_deck("position,trough\n#,*\n", troughs).deck.slots.size == 1
  expect said(read_schedule("position,{schedule_header}#,a,1,1\n").mentions) == ["2: a at #"]
}

test "one reagent can't be spelled in two ways" {
  other = each("wash 1", "Wash  1", "Wash1", "Wash\u{a0}1", "Wash 1\u{200b}")
  expect schedule_problem("Wash 1,1,1\nWash 2,1,1\nWash 1,1,1\n{other},1,1")
    == "5: \"{other}\" looks like \"Wash 1\": spell them the same, or rename one"
}

test "spellings are compared beyond ASCII, in reagents, trough types and positions" {
  (first, other) = each(
    ("Ac\u{e9}tone", "Ace\u{301}tone"),
    ("Ace\u{301}tone", "AC\u{c9}TONE"),
    ("Ac\u{e9}tone", "Ace\u{200b}\u{301}tone"),
    ("\u{3b2}-ME", "\u{392}-ME"),  // small and capital beta
    ("5 \u{b5}M", "5 \u{3bc}M"),   // the micro sign and mu
  )
  expect schedule_problem("{first},1,1\n{other},1,1")
    == "3: \"{other}\" looks like \"{first}\": spell them the same, or rename one"
  expect troughs_problem("{first},9,1\n{other},9,1") == "3: trough \"{other}\" is listed twice"
  expect deck_problem("{first},Deep\n{other},Deep") == "3: position \"{other}\" is listed twice"

  troughs = read_troughs("{troughs_header}{first},9,1")
  expect read_deck("position,trough\nA1,{other}", troughs).deck.slots[0].trough.name == first
}

test "names that a person can tell apart are different reagents" {
  (first, other) = each(
    ("Ac\u{e9}tone", "Acetone"),
    ("\u{3b1}-amylase", "\u{3b2}-amylase"),
    ("NaCl 1.5 M", "NaCl 15 M"),
    ("Mix +", "Mix -"),
  )
  schedule = aspirations_in("{schedule_header}{first},1,1\n{other},1,1")
  expect schedule.map(aspiration => aspiration.reagent) == [first, other]
}

test "a file with no header, a missing column or a broken row is refused" {
  expect schedule_file_problem("") == "1: there's no column called reagent"

  expect schedule_file_problem("reagent,volume_per_channel_nl\n")
    == "1: there's no column called channels"

  expect schedule_problem(each("a,1,000,8", "a,1", "\"a,1,1")).starts_with("2: ")
}

test "a deck takes its capacities and dead volumes from the trough types" {
  trough = Trough { name: "Deep", capacity: 900, dead_volume: 50 }
  expect deck_with("B1,Deep\nA1,deep\n").slots
    == [Slot { position: "B1", trough }, Slot { position: "A1", trough }]
}

test "mistakes in the trough types and the deck are refused" {
  expect troughs_problem("Deep,9,1\ndeep,8,1") == "3: trough \"deep\" is listed twice"
  expect troughs_problem("Deep,9,10") == "2: dead_volume_nl is more than capacity_nl"
  expect troughs_problem("Deep,9,9") == "none"
  expect troughs_problem("Deep,9,-1") == "2: dead_volume_nl must be 0 or more"
  expect deck_problem("A1,Wide") == "2: \"Wide\" isn't one of the trough types"
  expect deck_problem("A1,Deep\nA1,Deep") == "3: position \"A1\" is listed twice"
  expect deck_problem("A1,Deep\na 1,Deep") == "3: position \"a 1\" is listed twice"
}

// What the mentions say, as in "2: Beads at A1".
fn said(mentions: [Mention]) -> List<Text> {
  mentions.map(each => "{each.origin.line}: {each.reagent} at {each.position else "any"}")
}

fn said_by_deck(text: Str) -> List<Text> {
  said(read_deck(text, read_troughs("{troughs_header}Deep,900,50\n")).mentions)
}

test "a cell with nothing to see in it fixes nothing" {
  blank = each("", " \t", "\"\"", "\u{a0}", "\u{200b}", "\"\n\"")
  expect said_by_deck("position,trough,reagent\nA1,Deep, Beads \nA2,Deep,{blank}\n")
    == ["2: Beads at A1"]
  text = "reagent,volume_per_channel_nl,channels,position\na,1,1,{blank}\na,1,1, b1 \na,1,1,{blank}"
  expect said(read_schedule(text).mentions) == ["2: a at any", "{3 + blank.count("\n")}: a at b1"]
  expect aspirations_in(text).size == 3
}

test "a column that fixes reagents is found however its heading is spelled" {
  (before, after) = each(("", ""), (" ", "\t"), ("", "\u{a0}"), ("\u{200b}", ""))
  expect said_by_deck("{before}Reagent{after},position,trough\nBeads,A1,Deep") == ["2: Beads at A1"]
  text = "{before}POSITION{after},{schedule_header}A1,Beads,1,1"
  expect said(read_schedule(text).mentions) == ["2: Beads at A1"]
  expect deck_file_problem("reagent,{before}Reagent{after},position,trough\n")
    == "1: two columns have the same name"
}

test "a cell that fixes a reagent can't hold a control character" {
  expect deck_file_problem("position,trough,reagent\nA1,Deep,a\u{1b}[2J")
    == "2: reagent must be blank or a name, with no control characters"
}

test "whatever its character, a cell is blank just if it has no spelling to compare" {
  for code in 0..=0x10ffff {
    c = Char.of(u32(code)) else continue
    cell = NameOrBlank.of("{c}") else continue
    expect (name_in(cell) is none) == spelling_key(cell).is_empty()
  }
}

const reagents_header = "reagent,overage_nl,troughs,stock_nl\n"

fn list_with(rows: Str) -> Map<Text, Listing> {
  troughs = read_troughs("{troughs_header}Deep,900,50\nDeep PP,900,60\nStrip,9,1\n")
  read_reagents("{reagents_header}{rows}", troughs).list
}

fn list_problem(rows: Str) -> Text {
  problem_in(() => { _ = list_with(rows) })
}

test "a listing's volumes are read as they were written, whatever their size" (
  overage: Nanolitres,
  stock: Nanolitres,
) {
  expect list_with("a, {overage} ,,{stock}")["a"] == Listing { overage, limits: Limits { stock } }
}

test "a cell of the list with nothing to see in it says nothing" {
  blank = each("", " \t", "\"\"", "\u{a0}", "\u{200b}", "\"\n\"")
  expect list_with("a,{blank},{blank},{blank}")["a"] == Listing {}
}

test "the list takes just the volumes that a schedule takes" {
  volume = each(
    "0",
    "-0",
    "+5",
    "007",
    "-1",
    "1.5",
    "1.500",
    "5.0",
    "5 uL",
    "1e3",
    "1_000",
    "0x10",
    "\"1,000\"",
    "9223372036854775808",
  )
  problem = "must be blank or a whole number from 0 to 9,223,372,036,854,775,807"
  is_taken = schedule_problem("a,{volume},1") == "none"
  expect list_problem("a,{volume},,") == if is_taken { "none" } else { "2: overage_nl {problem}" }
  expect list_problem("a,,,{volume}") == if is_taken { "none" } else { "2: stock_nl {problem}" }
}

test "a reagent can't be listed twice, even if both rows agree" {
  expect list_problem("a,1,,\nb,1,,\na,1,,") == `4: "a" is listed twice (see line 2)`
}

test "a reagent's trough types are matched as the deck's are" {
  cell = each("Deep PP;Strip", " strip ;\tDEEP  pp", "DeepPP\u{200b};Strip;strip")
  expect list_with("a,,{cell},")["a"].limits.troughs == Set.of(["Deep PP", "Strip"])
}

test "a reagent's trough type can't be unknown or empty" {
  expect list_problem("a,,Deep,\nb,,Deep; Glass,") == `3: "Glass" isn't one of the trough types`
  cell = each("Deep;", ";Deep", "Deep; ;Strip", ";", "Deep;\u{200b}")
  expect list_problem("a,,{cell},") == "2: troughs has an empty type in \"{cell}\""
}

test "the list needs all four headings" {
  column = each("reagent", "overage_nl", "troughs", "stock_nl")
  expect problem_in(() => {
    _ = read_reagents(reagents_header.replace(column, "note"), Map())
  }) == "1: there's no column called {column}"
}
