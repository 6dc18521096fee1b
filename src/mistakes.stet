// A mistake in an input file, which stops the run.
import ./sources { Origin, Source }

// The earlier row that a mistake contradicts. A parser gives just its line, since it only sees one
// file. The check across the files gives its file too.
pub type Earlier = line(Int) | row(Origin)

pub data Mistake { origin: Origin, problem: Text, earlier: Earlier? = none }

pub fn Mistake.message(self, name_of: fn(Source) -> Text) -> Text {
  lead = "{@origin.describe(name_of)}: {@problem}"
  match @earlier {
    none => lead
    some(:line(line)) => "{lead} (see line {line})"
    some(:row(origin)) => "{lead} (see {origin.describe(name_of)})"
  }
}

pub fn spelled_twice(name: Str, first: Str) -> Text {
  "\"{name}\" looks like \"{first}\": spell them the same, or rename one"
}
