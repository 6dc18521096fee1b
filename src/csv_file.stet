// How a CSV input file is read.
import csv
import unicode
import ./cells { looks_blank, spelling_key }
import ./mistakes { Mistake }
import ./sources { Origin, Source }

// `typed` is a cell as the file has it, with any quotes.
fn is_blank_cell(typed: Str) -> Bool {
  looks_blank(typed.trim().strip_prefix("\"")?.strip_suffix("\"") else typed)
}

// The CSV reader would take a line of blank cells for the header, or refuse it for its number of
// cells. But it skips an empty line, and still counts it.
fn with_blank_lines_emptied(text: Str) -> Text {
  var kept = ""
  for line in text.trim_prefix("\u{feff}").split('\n') {
    if not line.split(',').all(is_blank_cell) { kept.add(line) }
    kept.push('\n')
  }

  kept
}

fn without_first_lines(text: Str, count: Int) -> Str {
  var rest: Str = text
  for _ in 0..count { rest = rest.cut('\n').1 else "" }
  rest
}

// The CSV reader only lets a heading repeat if it's empty, and checks that before it can rename
// any. So this writes the header again.
fn with_blank_headings_emptied(text: Str) -> Text {
  var reader = csv.reader(text, ',')
  if not reader.next() { return text }
  var writer = csv.Writer.for_programs(',')
  writer.write_row(reader.row.map(heading => if looks_blank(heading) { "" } else { heading }))
  header = writer.take_text()

  // If a blank heading had line breaks, empty lines take their place.
  lines_above = reader.line - 1
  old_height = 1 + reader.row.sum(heading => heading.count("\n"))
  lines_lost = old_height - header.count("\n")
  rows = without_first_lines(text, lines_above + old_height)
  "\n".repeat(lines_above) + header + "\n".repeat(lines_lost) + rows
}

// Rewrites what people and spreadsheets write as strict CSV, and keeps the number of every row's
// line. The headings come last, since the CSV reader has to find the header: it would take a
// blank line for that, and would refuse the spaces around a heading that's in quotes.
fn tidied(typed: Str) -> Text {
  var text = with_blank_lines_emptied(typed)
  text = csv.repair(text, ',', csv.Leniency { trim_around_quotes: true })
  with_blank_headings_emptied(text)
}

// Moves to the next row that isn't blank. Tidying looks at a line at a time, so it leaves a blank
// row that has a line break in quotes. Only the reader can tell where such a row ends.
fn next_row(edit reader: csv.Reader) -> Bool {
  while reader.next() {
    if not reader.row.all(cell => looks_blank(cell)) { return true }
  }

  false
}

// To a CSV reader, a stray quote mark, such as a ditto mark, starts a cell that runs on to the next
// one, and the rows in between are lost in it. A real note may have line breaks too, so a row is
// only refused if two of its lines have enough commas to be rows themselves.
fn refuse_joined_rows(cells: [Text], origin: Origin) {
  if not cells.any(cell => cell.has('\n')) { return }
  if cells.join(",").lines().count(each => each.count(",") >= cells.size - 1) > 1 {
    fail Mistake {
      origin,
      problem: "a quote mark joins this row to a later one: remove it, "
        + "or the line breaks in its cell",
    }
  }
}

// An optional column is found under any spelling, such as with a pasted no-break space, since
// nothing would say that it had been missed.
fn column_name(heading: Str, optional: [Str]) -> Text {
  key = spelling_key(heading)
  if optional.has(key) { key } else { heading.trim().lower_ascii() }
}

// A file that's been tidied, and is ready to have its rows read.
pub type CsvFile { pub readonly source: Source, strict: Text, headings: List<Text> }

fn unreadable(source: Source, error: csv.ParseError) -> Mistake {
  Mistake { origin: Origin { file: source, line: error.line }, problem: "{error.kind.message()}" }
}

pub fn CsvFile.new(source: Source, typed: Str) -> CsvFile {
  {
    strict = tidied(typed)
    headings = copy csv.named_reader(strict, ',').names
    CsvFile { source, strict, headings }
  } catch e {
    fail unreadable(source, e)
  }
}

fn CsvFile.at(self, line: Int) -> Origin { Origin { file: @source, line } }

// Passes each row to `handle`, with its place. Columns are found by name, and others are ignored.
pub fn CsvFile.each_row<T: csv.Csv + Owned>(self, handle: fn(Origin, take T) fails Mistake)
    fails Mistake {
  optional = @source.optional_columns
  {
    var reader = csv.named_reader(@strict, ',')
    refuse_joined_rows(reader.names, @at(reader.line))
    reader.rename_columns(heading => column_name(heading, optional))
    for column in csv.column_names<T>() {
      if not reader.names.has(column) and not optional.has(column) {
        fail Mistake { origin: @at(reader.line), problem: "there's no column called {column}" }
      }
    }

    options = csv.RecordOptions { allow_missing: optional, trim_cells: true }
    while next_row(edit reader) {
      refuse_joined_rows(reader.row, @at(reader.line))
      handle(@at(reader.line), reader.decode<T>(options))
    }
  } catch e {
    fail match e {
      Mistake(mistake) => mistake
      csv.ParseError(bad) => unreadable(@source, bad)
      csv.RecordError(bad) => Mistake {
        origin: @at(bad.line),
        problem: "{bad.column} {bad.message}",
      }
    }
  }
}

// A heading that's ignored, but may have been meant for an optional column that the file lacks.
pub data NearMiss { heading: Text, column: Text }

pub fn CsvFile.near_misses(self) -> List<NearMiss> {
  optional = @source.optional_columns
  missing = optional.filter(column => @headings.all(each => column_name(each, optional) != column))
  missing.flat_map(column => @headings.filter_map(heading => {
    // A key has no spaces, so that of a whole heading would find "reagent" in "store agent".
    if not unicode.words(heading).any(word => spelling_key(word).contains(column)) { return none }
    NearMiss { heading: unicode.trim(heading), column }
  }))
}
