// The setup sheet, which tells the operator what to pour at each position.
import system
import unicode
import ./plan { Station }
import ./reagents { Needs }
import ./units { in_millilitres }

pub data Sheet { title: Text, text: Text }

fn headings(needs: Needs) -> List<Text> {
  var names: List<Text> = [
    "Position", "Reagent", "Trough", "Fill (nL)", "Fill (mL)", "Capacity (mL)",
  ]
  if needs.list is not none { names.push("Overage (nL)") }
  names
}

const alignments: List<unicode.Align> = [:left, :left, :left, :right, :right, :right, :right]

// The row gives the station's pour, with every volume exact to the nanolitre.
pub spec fn shows(row: [Text], station: Station, needs: Needs) -> Bool {
  station.pour is some(pour)
    and row.size == (if needs.list is none { 6 } else { 7 })
    and row[0] == station.slot.position
    and row[1] == pour.reagent
    and row[2] == station.slot.trough.name
    and row[3] == decimal_with_commas(pour.fill)
    and row[4] == fixed_point_text(pour.fill, 6)
    and row[5] == fixed_point_text(station.slot.trough.capacity, 6)
    and if needs.list is not none {
      row[6] == decimal_with_commas(needs.overage_of(pour.reagent))
    }
}

pub fn pour_rows(stations: [Station], needs: Needs) -> List<List<Text>> {
  // There's a row for each pour, in the deck's order, and no other.
  spec poured = stations.filter(station => station.pour is not none)
  claim result.size == poured.size and every at, row in result { shows(row, poured[at], needs) }
  claim every station in stations {
    if station.pour is not none {
      any row in result { shows(row, station, needs) }
    }
  }

  stations.filter_map(station => {
    pour = try station.pour
    var row: List<Text> = [
      station.slot.position,
      pour.reagent,
      station.slot.trough.name,
      pour.fill.with_commas(),
      in_millilitres(pour.fill),
      in_millilitres(station.slot.trough.capacity),
    ]
    if needs.list is not none { row.push(needs.overage_of(pour.reagent).with_commas()) }
    row
  })
}

pub fn empty_positions(stations: [Station]) -> List<Text> {
  claim every position: Text {
    result.has(position)
      == any station in stations { station.slot.position == position and station.pour is none }
  }

  stations.filter(station => station.pour is none).map(station => station.slot.position)
}

fn describe_overage(needs: Needs) -> Text {
  if needs.list is none {
    "{needs.overage.with_commas()} nL of overage"
  } else {
    "the overage shown"
  }
}

// A file's name may have a line break, so this escapes it, in the same way as standard error does.
pub fn warning_line(warning: Str) -> Text { "Warning: {system.unquoted_line(warning)}\n" }

pub fn Sheet.new(schedule_name: Str, stations: [Station], needs: Needs, warnings: [Text]) -> Sheet {
  claim every warning in warnings { result.text.contains(warning_line(warning)) }
  claim result.text.contains(
    unicode.format_table([headings(needs)] + pour_rows(stations, needs), alignments)
  )
  claim if any station in stations { station.pour is none } {
    result.text.contains("\nLeave empty: " + empty_positions(stations).join(", ") + "\n")
  }

  title = "Deck setup sheet for {schedule_name}"
  unused = empty_positions(stations)
  var text = "{title}\n\n"
  for warning in warnings { text += warning_line(warning) }
  if not warnings.is_empty() { text += "\n" }
  text += unicode.format_table([headings(needs)] + pour_rows(stations, needs), alignments)
  if not unused.is_empty() { text += "\nLeave empty: {unused.join(", ")}\n" }
  text += "\nPour at least the fill, and no more than the capacity. Each fill covers the\n"
  text += "aspirations, {describe_overage(needs)} per channel, and the dead volume.\n"
  Sheet { title, text }
}
