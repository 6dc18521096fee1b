// What a cell of an input file may hold: names, volumes and blanks, and when two names are one.
import csv
import unicode
import ./units { Nanolitres }

// A name goes on the sheet as it's written, so it has to be visible and can't break a line.
pub type Name = Text where is_name(it), "must be a name, with no control characters"

fn is_visible(c: Char) -> Bool { not c.is_space() and not unicode.is_default_ignorable(c) }

pub fn looks_blank(text: Str) -> Bool { not text.chars.any(is_visible) }

fn is_name(text: Str) -> Bool {
  not looks_blank(text) and not text.char_list().any(c => c.is_unsafe_to_print())
}

// A cell that may be left blank.
pub type NameOrBlank = Text
  where looks_blank(it) or is_name(it), "must be blank or a name, with no control characters"

pub fn name_in(cell: NameOrBlank) -> Text? {
  if looks_blank(cell) { none } else { cell }
}

// A modifier letter doesn't count, since several are ditto marks or look just like one. Nor does a
// letter that's invisible.
fn is_letter_or_digit(c: Char) -> Bool {
  match unicode.category(c) {
    :uppercase_letter | :lowercase_letter | :titlecase_letter | :other_letter => is_visible(c)
    :decimal_number | :letter_number | :other_number => true
    else => false
  }
}

pub fn has_letter_or_digit(text: Str) -> Bool { text.chars.any(is_letter_or_digit) }

// A mark alone, such as a ditto mark, would take part of another reagent's fill.
pub type Reagent = Name where has_letter_or_digit(it), "must have a letter or a digit"

pub type ReagentOrBlank = NameOrBlank
  where looks_blank(it) or has_letter_or_digit(it), "must have a letter or a digit"

pub type VolumeOrBlank = Text
  where looks_blank(it) or volume_in(it) is not none,
    "must be blank or a whole number from 0 to 9,223,372,036,854,775,807"

data VolumeRow is csv.Csv { volume: Nanolitres }

// This asks the CSV reader, so that it takes the same spellings as any other volume, such as 5.0.
// An optional field would too, but would refuse a cell that only looks blank.
pub fn volume_in(cell: Str) -> Nanolitres? {
  var file = csv.Writer.for_programs(',')
  file.write_header<VolumeRow>()
  file.write_row([cell])
  rows = csv.decode<VolumeRow>(file.take_text(), ',') catch _ { return none }
  rows.first()?.volume
}

// Names have the same key if they differ only in case, spacing, invisible characters, or how an
// accent was typed. Letters or hyphens that only look alike give different keys.
pub fn spelling_key(name: Str) -> Text {
  var visible = ""
  for c in name.chars {
    if is_visible(c) { visible.push_char(c) }
  }

  unicode.name_key(visible)
}
