// Small generated runs, and a slow, plain model of their answers. It calls none of the program's
// code, so that one slip can't change both.
import server/scenarios { write_file }
import ../main { schedule_header }

pub type Reagent = water | beads | dye
pub type Volume = Int where 0 <= it <= 1_500
type Head = Int where 1 <= it <= 8
pub data Draw { reagent: Reagent, volume: Volume, channels: Head }
pub data Shape { usable: Int where 0 <= it <= 60_000, dead_volume: Volume }
pub type Draws = List<Draw> where it.size <= 5
pub type Shapes = List<Shape> where it.size <= 4

// A file says that this reagent is at position P{at}.
pub data Fix { reagent: Reagent, at: Int where 0 <= it <= 3 }
pub type Fixes = List<Fix> where it.size <= 2

// The trough at position Pn is of type Tn.
pub fn write_run(draws: [Draw], shapes: [Shape]) {
  var schedule = copy schedule_header, deck = "position,trough\n"
  var troughs = "trough,capacity_nl,dead_volume_nl\n"
  for draw in draws {
    schedule += "{draw.reagent.name},{draw.volume},{draw.channels}\n"
  }

  for at, shape in shapes {
    deck += "P{at},T{at}\n"
    troughs += "T{at},{shape.usable + shape.dead_volume},{shape.dead_volume}\n"
  }

  write_file("schedule.csv", schedule)
  write_file("deck.csv", deck)
  write_file("troughs.csv", troughs)
}

// Gives the deck a reagent column, and returns the fixes for which it had a cell.
pub fn write_deck_fixing(fixes: [Fix], shapes: [Shape]) -> List<Fix> {
  var deck = "position,trough,reagent\n", written = List<Fix>()
  for at in 0..shapes.size {
    deck += "P{at},T{at},"
    if fixes.first_where(each => each.at == at) is some(fix) {
      deck += fix.reagent.name
      written.push(fix)
    }

    deck += "\n"
  }

  write_file("deck.csv", deck)
  written
}

// Follows the run a channel at a time, and returns what it takes of each reagent.
pub fn taken_by(draws: [Draw], overage: Int) -> Map<Text, Int> {
  var taken = Map<Text, Int>()
  for draw in draws {
    for _ in 0..draw.channels {
      taken.get_or_insert(draw.reagent.name, 0) += draw.volume + overage
    }
  }

  taken
}

pub fn pairs_in(taken: Map<Text, Int>) -> List<(Text, Int)> {
  taken.map((reagent, volume) => (copy reagent, volume))
}

// Tries each reagent in each trough that isn't taken, and that no fix rules out.
pub fn can_fit(needs: [(Text, Int)], shapes: [Shape], fixes: [Fix] = [], used: [Int] = []) -> Bool {
  (reagent, volume) = needs.first() else return true
  for at, shape in shapes {
    if used.has(at) or volume > shape.usable { continue }
    if fixes.any(fix => (fix.reagent.name == reagent) != (fix.at == at)) { continue }
    if can_fit(needs[1..], shapes, fixes, used + [at]) { return true }
  }

  false
}

// Reads a cell of the sheet in nanolitres. A cell in millilitres has six decimal places.
fn nanolitres_in(cell: Str) -> Int? { cell.replace(",", "").replace(".", "").to_int() }

// Counts up the pipette's marks until the need is met. If that overflows, it's just the need.
fn fill_for(needed: Int, capacity: Int, pour_step: Int) -> Int {
  var mark = 0
  while mark < needed { mark += pour_step }
  if mark <= capacity { mark } else { needed }
}

// Reads the sheet as an operator would, and checks what's then at each position.
pub fn expect_deck_is_ready(
  sheet_text: Str,
  taken: Map<Text, Int>,
  shapes: [Shape],
  pour_step: Int = 1,
) {
  lines = sheet_text.lines()
  left_empty = lines.filter_map(line => line.strip_prefix("Leave empty: ")).join(", ")
  var poured = List<Text>()
  for at, shape in shapes {
    rows = lines.filter(line => line.starts_with("P{at} "))
    expect rows.size == if left_empty.contains("P{at}") { 0 } else { 1 }
    for row in rows {
      cells = row.words().list()
      expect cells.size == if sheet_text.contains("Overage (nL)") { 7 } else { 6 }
      [_, reagent, trough, fill_nl, fill_ml, capacity_ml, ..] = cells else panic("it has those")
      needed = taken[reagent] + shape.dead_volume
      capacity = shape.usable + shape.dead_volume
      expect trough == "T{at}" and needed <= capacity
      fill = fill_for(needed, capacity, pour_step)
      expect nanolitres_in(fill_nl) == fill and nanolitres_in(fill_ml) == fill
      expect nanolitres_in(capacity_ml) == capacity
      poured.push(reagent)
    }
  }

  expect poured.sorted() == taken.keys().sorted()
}
