// Slips that may or may not be mistakes, and the warning that each gets.
import ./cross_check { Fix, Mention }
import ./csv_file { CsvFile, NearMiss }
import ./inputs { Files }
import ./reagents { Listing }
import ./sources { Source }

pub type Slip =
  | cut_short(Source)
  | near_miss(Source, NearMiss)
  | unused(Fix)        // The deck fixes a reagent that the schedule doesn't use.
  | unlisted(Mention)  // The schedule uses a reagent that the list leaves out.

pub fn Slip.warning(self, name_of: fn(Source) -> Text) -> Text {
  match self {
    :cut_short(file) => "{name_of(file)}: there's no line break at the end, so it may be cut short"
    :near_miss(file, miss) => {
      "{name_of(file)}: column \"{miss.heading}\" is ignored: did you mean \"{miss.column}\"?"
    }
    :unused(fix) => {
      place = fix.origin.describe(name_of)
      "{place}: \"{fix.reagent}\" is fixed at {fix.position}, but the schedule doesn't use it"
    }
    :unlisted(mention) => {
      "{mention.origin.describe(name_of)}: \"{mention.reagent}\" isn't in the reagent list"
    }
  }
}

// A last cell that's cut short may still be a number or a name, and this is the only sign of it.
pub fn in_ending(source: Source, text: Str) -> List<Slip> {
  if text.ends_with("\n") { [] } else { [:cut_short(source)] }
}

pub fn in_headings(file: CsvFile) -> List<Slip> {
  file.near_misses().map(miss => Slip.near_miss(file.source, miss))
}

fn unused(in_deck: [Mention], in_schedule: [Mention]) -> List<Slip> {
  var used = Set<Text>()
  for mention in in_schedule { _ = used.add(mention.reagent) }
  in_deck.filter_map(mention => {
    if used.has(mention.reagent) { return none }
    position = try mention.position
    Slip.unused(Fix { origin: mention.origin, reagent: mention.reagent, position })
  })
}

// Each reagent is named once, at its first row.
fn unlisted(list: Map<Text, Listing>, in_schedule: [Mention]) -> List<Slip> {
  var named = Set<Text>()
  in_schedule.filter_map(mention => {
    if list.has(mention.reagent) or not named.add(mention.reagent) { return none }
    Slip.unlisted(mention)
  })
}

// The reagents that one file has and another lacks, each of which may have been mistyped.
pub fn across(files: Files) -> List<Slip> {
  var found = unused(files.deck.mentions, files.schedule.mentions)
  if files.reagents is some(listed) { found += unlisted(listed.list, files.schedule.mentions) }
  found
}
