// The command's input files, and places in them.

// A file may lack its optional columns.
pub table Source | optional_columns: [Str] = [] {
  schedule       | ["position"]
  troughs
  deck           | ["reagent"]
  reagents
  roster
}

// Where a row starts.
pub data Origin { file: Source, line: Int }

pub fn Origin.describe(self, name_of: fn(Source) -> Text) -> Text {
  "{name_of(@file)}, line {@line}"
}
