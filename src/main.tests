// These tests run the real main on a simulated machine.
import server/scenarios {
  CommandResult, OutgoingCall, checkpoint, mail_relay_address, run_command, write_file,
}

pub const example_schedule: [u8] = embed "../example/schedule.csv"
const example_deck: [u8] = embed "../example/deck.csv"
const example_troughs: [u8] = embed "../example/troughs.csv"

pub const schedule_header = "reagent,volume_per_channel_nl,channels\n"

// The command line for the lab's files. The first two are their names.
pub fn command(
  schedule: Str = "schedule.csv",
  deck: Str = "deck.csv",
  overage: Int? = 2_000,
  has_roster: Bool = true,
) -> Text {
  var line = "'{schedule}' --deck '{deck}' --troughs troughs.csv"
  if overage is some(volume) { line += " --overage-nl {volume}" }
  if has_roster { line += " --roster roster.csv" }
  line
}

// The fills were worked out by hand:
//   Ethanol 80%     2 * 96 * 202,000 + 4,000,000
//   Beads           96 * 47,000 + 1,200,000
//   Elution buffer  104 * 32,000 + 1,200,000
pub const example_sheet = """
  Deck setup sheet for schedule.csv

  Position  Reagent         Trough        Fill (nL)  Fill (mL)  Capacity (mL)
  A1        Ethanol 80%     Deep         42,784,000  42.784000     100.000000
  A2        Beads           Low profile   5,712,000   5.712000      25.000000
  B2        Elution buffer  Low profile   4,528,000   4.528000      25.000000

  Leave empty: B1

  Pour at least the fill, and no more than the capacity. Each fill covers the
  aspirations, 2,000 nL of overage per channel, and the dead volume.

  """

pub const roster_header = "operator,email,start,end\n"
pub const mailed_to_ben = "deck-sheet: mailed the sheet to Ben <ben@lab.example>\n"

// A roster's row, with its start and end counted from now.
pub fn shift_row(name: Str, start: Duration, end: Duration) -> Text {
  now = Moment.from_ms(checkpoint().at)
  "{name},{name.lower_ascii()}@lab.example,{now + start},{now + end}\n"
}

// Runs a scene that has the example's files and a relay. Ben is on shift.
pub fn in_lab(scene: fn()) {
  in_lab_with(["SMTP={mail_relay_address("smtp")}", "MAIL_FROM=robot@lab.example"], scene)
}

pub fn in_lab_with(settings: [Str], scene: fn()) {
  scenarios.run(
    main,
    autostart: false,
    settings: settings,
    files: [
      ("schedule.csv", example_schedule),
      ("deck.csv", example_deck),
      ("troughs.csv", example_troughs),
    ],
    () => {
      shifts = [shift_row("Ann", -9h, -1h), shift_row("Ben", -1h, 7h), shift_row("Cy", 7h, 15h)]
      write_file("roster.csv", roster_header + shifts.join(""))
      scene()
    },
  )
}

// Standard error, once the command has said these things.
pub fn said(messages: [Str]) -> Text { messages.map(message => "deck-sheet: {message}\n").join("") }

pub fn stopped(exit_code: Int, reasons: [Str]) -> CommandResult {
  CommandResult { exit_code, stderr: said(reasons) }
}

pub fn has_sheet(mail: OutgoingCall, sheet_text: Str) -> Bool {
  mail.body.replace("\r\n", "\n").contains(sheet_text)
}

test "a refusal names each reagent that won't fit, and says why" with scenarios {
  in_lab(() => {
    write_file(
      "schedule.csv",
      "{schedule_header}a,500000,96\nb,400000,96\nc,300000,96\nd,998001,96\n",
    )
    expect run_command(command()) == stopped(1, [
      "\"d\" won't fit: the run draws 96,000,096 nL of it, and no trough holds more than "
        + "96,000,000 nL above its dead volume",
      "\"c\" won't fit: the run draws 28,992,000 nL of it, and every trough that's large enough "
        + "is needed for another reagent",
    ])

    write_file("schedule.csv", "{schedule_header}a,9223372036854775807,8\n")
    expect run_command(command())
      == stopped(1, ["\"a\" won't fit: the run draws more than 9,223,372,036,854,775,807 nL of it"])

    write_file("schedule.csv", "{schedule_header}a,1,1\n")
    write_file("deck.csv", "position,trough\n")
    expect run_command(command())
      == stopped(1, ["\"a\" won't fit: the run draws 2,001 nL of it, and the deck has no troughs"])
  })
}

// Writes these files, and prints their sheet without mailing it. With no `troughs`, the trough
// types are the ones that the lab already has.
pub fn run_with(
  schedule: Str,
  deck: Str,
  troughs: Str? = none,
  reagents: Str? = none,
  overage: Int = 2_000,
  pour_step: Int? = none,
) -> CommandResult {
  var line = "{command(overage: overage)} --no-mail"
  write_file("schedule.csv", schedule)
  write_file("deck.csv", deck)
  if troughs is some(text) { write_file("troughs.csv", text) }
  if reagents is some(text) {
    write_file("reagents.csv", text)
    line += " --reagents reagents.csv"
  }

  if pour_step is some(volume) { line += " --pour-step-nl {volume}" }
  run_command(line)
}

// The example's deck, with these cells in a reagent column. They're for A1, A2, B1 and B2.
pub fn deck_fixing(cells: [Str; 4]) -> Text {
  "position,trough,reagent\nA1,Deep,{cells[0]}\nA2,Low profile,{cells[1]}\n"
    + "B1,Deep,{cells[2]}\nB2,Low profile,{cells[3]}\n"
}

// What a sheet's closing advice says of the overage if there's a reagent list.
pub const own_overages = "the overage shown"

// A whole sheet, given the lines between its title and its closing advice.
pub fn sheet_with(instructions: Str, overage: Str = "2,000 nL of overage") -> Text {
  "Deck setup sheet for schedule.csv\n\n{instructions}\n\n"
    + "Pour at least the fill, and no more than the capacity. Each fill covers the\n"
    + "aspirations, {overage} per channel, and the dead volume.\n"
}

// A run that prints that sheet, with these warnings both on it and on standard error.
pub fn warned(warnings: [Str], sheet_text: Str) -> CommandResult {
  (title, some(rest)) = sheet_text.cut_text("\n\n") else panic("a blank line follows the title")
  CommandResult {
    stdout: "{title}\n\n{warnings.map(warning => "Warning: {warning}\n").join("")}\n{rest}",
    stderr: said(warnings),
  }
}

pub const beads_and_ethanol = "{schedule_header}Beads,45000,96\nEthanol,400000,96\n"

pub const positions_header = "reagent,volume_per_channel_nl,channels,position\n"
pub const plain_deck = "position,trough\nA1,Deep\nA2,Low profile\nB1,Deep\nB2,Low profile\n"

test "a total that's too large to count hides no other reagent" with scenarios {
  in_lab(() => {
    most = Int.max_value()
    rows = "a,1,1,\nb,{most},1,B2\na,{most},1,\nc,23798001,1,A2\nd,95998001,1,\ne,1,1,\n"
    too_much = "won't fit: the run draws more than 9,223,372,036,854,775,807 nL of it"
    too_small = "whose trough only holds 23,800,000 nL above its dead volume"
    expect run_with("{positions_header}{rows}", plain_deck) == stopped(1, [
      "\"b\" {too_much}, and it's fixed at B2, {too_small}",
      "\"a\" {too_much}",
      "\"d\" won't fit: the run draws 96,000,001 nL of it, and no trough holds more than "
        + "96,000,000 nL above its dead volume",
      "\"c\" won't fit: the run draws 23,800,001 nL of it, and it's fixed at A2, {too_small}",
    ])

    expect run_with("{schedule_header}a,1,1\nb,{most},1\na,{most},1\nd,95998001,1\n", plain_deck)
      == stopped(1, [
        "\"b\" {too_much}",
        "\"a\" {too_much}",
        "\"d\" won't fit: the run draws 96,000,001 nL of it, and no trough holds more than "
          + "96,000,000 nL above its dead volume",
      ])
  })
}

pub const reagents_header = "reagent,overage_nl,troughs,stock_nl\n"

pub const lab_troughs = """
  trough,capacity_nl,dead_volume_nl
  Low profile,25000000,1200000
  Deep,100000000,4000000
  Deep PP,100000000,5000000
  Strip,2400000,80000

  """

pub type Reagent = water | beads | dye
type Volume = Int where 0 <= it <= 1_500
type Head = Int where 1 <= it <= 8
pub data Draw { reagent: Reagent, volume: Volume, channels: Head }
pub data Shape { usable: Int where 0 <= it <= 60_000, dead_volume: Volume }
pub type Draws = List<Draw> where it.size <= 5
pub type Shapes = List<Shape> where it.size <= 4

// The trough at position Pn is of type Tn.
pub fn write_run(draws: [Draw], shapes: [Shape]) {
  var schedule = copy schedule_header, deck = "position,trough\n"
  var troughs = "trough,capacity_nl,dead_volume_nl\n"
  for draw in draws {
    schedule += "{draw.reagent.name},{draw.volume},{draw.channels}\n"
  }

  for at, shape in shapes {
    deck += "P{at},T{at}\n"
    troughs += "T{at},{shape.usable + shape.dead_volume},{shape.dead_volume}\n"
  }

  write_file("schedule.csv", schedule)
  write_file("deck.csv", deck)
  write_file("troughs.csv", troughs)
}

// Follows the run a channel at a time, and returns what it takes of each reagent.
pub fn taken_by(draws: [Draw], overage: Int) -> Map<Text, Int> {
  var taken = Map<Text, Int>()
  for draw in draws {
    for _ in 0..draw.channels {
      taken.get_or_insert(draw.reagent.name, 0) += draw.volume + overage
    }
  }

  taken
}

pub fn pairs_in(taken: Map<Text, Int>) -> List<(Text, Int)> {
  taken.map((reagent, volume) => (copy reagent, volume))
}

// Reads a cell of the sheet in nanolitres. A cell in millilitres has six decimal places.
fn nanolitres_in(cell: Str) -> Int? { cell.replace(",", "").replace(".", "").to_int() }

// Counts up the pipette's marks until the need is met. If that overflows, it's just the need.
fn fill_for(needed: Int, capacity: Int, pour_step: Int) -> Int {
  var mark = 0
  while mark < needed { mark += pour_step }
  if mark <= capacity { mark } else { needed }
}

// Reads the sheet as an operator would, and checks what's then at each position.
pub fn expect_deck_is_ready(
  sheet_text: Str,
  taken: Map<Text, Int>,
  shapes: [Shape],
  pour_step: Int = 1,
) {
  lines = sheet_text.lines()
  left_empty = lines.filter_map(line => line.strip_prefix("Leave empty: ")).join(", ")
  var poured = List<Text>()
  for at, shape in shapes {
    rows = lines.filter(line => line.starts_with("P{at} "))
    expect rows.size == if left_empty.contains("P{at}") { 0 } else { 1 }
    for row in rows {
      cells = row.words().list()
      expect cells.size == if sheet_text.contains("Overage (nL)") { 7 } else { 6 }
      [_, reagent, trough, fill_nl, fill_ml, capacity_ml, ..] = cells else panic("it has those")
      needed = taken[reagent] + shape.dead_volume
      capacity = shape.usable + shape.dead_volume
      expect trough == "T{at}" and needed <= capacity
      fill = fill_for(needed, capacity, pour_step)
      expect nanolitres_in(fill_nl) == fill and nanolitres_in(fill_ml) == fill
      expect nanolitres_in(capacity_ml) == capacity
      poured.push(reagent)
    }
  }

  expect poured.sorted() == taken.keys().sorted()
}

test "any run that can fit gets a sheet that covers it, and any other is refused" (
  draws: Draws,
  shapes: Shapes,
  overage: Volume,
) with scenarios {
  in_lab(() => {
    write_run(draws, shapes)
    taken = taken_by(draws, overage)
    result = run_command("{command(overage: overage)} --no-mail")
    if can_fit(pairs_in(taken), shapes) {
      expect result.exit_code == 0
      expect_deck_is_ready(result.stdout, taken, shapes)
    } else {
      expect result.exit_code == 1 and result.stdout == ""
      expect taken.any((reagent, _) => result.stderr.contains("\"{reagent}\" won't fit"))
    }
  })
}

// A file says that this reagent is at position P{at}.
pub data Fix { reagent: Reagent, at: Int where 0 <= it <= 3 }
pub type Fixes = List<Fix> where it.size <= 2

// Gives the deck a reagent column, and returns the fixes for which it had a cell.
pub fn write_deck_fixing(fixes: [Fix], shapes: [Shape]) -> List<Fix> {
  var deck = "position,trough,reagent\n", written = List<Fix>()
  for at in 0..shapes.size {
    deck += "P{at},T{at},"
    if fixes.first_where(each => each.at == at) is some(fix) {
      deck += fix.reagent.name
      written.push(fix)
    }

    deck += "\n"
  }

  write_file("deck.csv", deck)
  written
}

// Tries each reagent in each trough that isn't taken, and that no fix rules out.
pub fn can_fit(needs: [(Text, Int)], shapes: [Shape], fixes: [Fix] = [], used: [Int] = []) -> Bool {
  (reagent, volume) = needs.first() else return true
  for at, shape in shapes {
    if used.has(at) or volume > shape.usable { continue }
    if fixes.any(fix => (fix.reagent.name == reagent) != (fix.at == at)) { continue }
    if can_fit(needs[1..], shapes, fixes, used + [at]) { return true }
  }

  false
}
