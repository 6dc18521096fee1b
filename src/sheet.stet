// The setup sheet, which tells the operator what to pour at each position.
import system
import unicode
import ./cells { spelling_key }
import ./deck { Deck }
import ./fixing { Mention, with_fixes }
import ./plan { PourStep, Station, round_fills, set_up, to_pour }
import ./reagents { Needs }
import ./schedule { Aspiration, drawn }
import ./units { in_millilitres }

pub data Sheet { title: Text, text: Text }

fn headings(needs: Needs) -> List<Text> {
  var names: List<Text> = [
    "Position", "Reagent", "Trough", "Fill (nL)", "Fill (mL)", "Capacity (mL)",
  ]
  if needs.list is not none { names.push("Overage (nL)") }
  names
}

const alignments: List<unicode.Align> = [:left, :left, :left, :right, :right, :right, :right]

// The row gives the station's pour, with every volume exact to the nanolitre.
spec fn shows(row: [Text], station: Station, needs: Needs) -> Bool {
  station.pour is some(pour)
    and row.size == (if needs.list is none { 6 } else { 7 })
    and row[0] == station.slot.position
    and row[1] == pour.reagent
    and row[2] == station.slot.trough.name
    and row[3] == decimal_with_commas(pour.fill)
    and row[4] == fixed_point_text(pour.fill, 6)
    and row[5] == fixed_point_text(station.slot.trough.capacity, 6)
    and if needs.list is not none {
      row[6] == decimal_with_commas(needs.overage_of(pour.reagent))
    }
}

fn pour_rows(stations: [Station], needs: Needs) -> List<List<Text>> {
  // There's a row for each pour, in the deck's order, and no other.
  spec poured = stations.filter(station => station.pour is not none)
  claim result.size == poured.size and every at, row in result { shows(row, poured[at], needs) }
  claim every station in stations {
    if station.pour is not none {
      any row in result { shows(row, station, needs) }
    }
  }

  stations.filter_map(station => {
    pour = try station.pour
    var row: List<Text> = [
      station.slot.position,
      pour.reagent,
      station.slot.trough.name,
      pour.fill.with_commas(),
      in_millilitres(pour.fill),
      in_millilitres(station.slot.trough.capacity),
    ]
    if needs.list is not none { row.push(needs.overage_of(pour.reagent).with_commas()) }
    row
  })
}

fn empty_positions(stations: [Station]) -> List<Text> {
  claim every position: Text {
    result.has(position)
      == any station in stations { station.slot.position == position and station.pour is none }
  }

  stations.filter(station => station.pour is none).map(station => station.slot.position)
}

fn describe_overage(needs: Needs) -> Text {
  if needs.list is none {
    "{needs.overage.with_commas()} nL of overage"
  } else {
    "the overage shown"
  }
}

// A file's name may have a line break, so this escapes it, in the same way as standard error does.
pub fn warning_line(warning: Str) -> Text { "Warning: {system.unquoted_line(warning)}\n" }

pub fn Sheet.new(schedule_name: Str, stations: [Station], needs: Needs, warnings: [Text]) -> Sheet {
  claim every warning in warnings { result.text.contains(warning_line(warning)) }
  claim result.text.contains(
    unicode.format_table([headings(needs)] + pour_rows(stations, needs), alignments)
  )
  claim if any station in stations { station.pour is none } {
    result.text.contains("\nLeave empty: " + empty_positions(stations).join(", ") + "\n")
  }

  title = "Deck setup sheet for {schedule_name}"
  unused = empty_positions(stations)
  var text = "{title}\n\n"
  for warning in warnings { text += warning_line(warning) }
  if not warnings.is_empty() { text += "\n" }
  text += unicode.format_table([headings(needs)] + pour_rows(stations, needs), alignments)
  if not unused.is_empty() { text += "\nLeave empty: {unused.join(", ")}\n" }
  text += "\nPour at least the fill, and no more than the capacity. Each fill covers the\n"
  text += "aspirations, {describe_overage(needs)} per channel, and the dead volume.\n"
  Sheet { title, text }
}

// The harm that a sheet has to prevent: an operator who follows it leaves out a reagent, pours too
// little of one, or pours more than its trough holds.
pub proof fn gives_every_reagent(
  schedule: [Aspiration],
  deck: Deck,
  needs: Needs,
  pour_step: PourStep,
  step: Size,
) {
  require step < schedule.size

  spec reagent = schedule[step].reagent
  claim if set_up(schedule, deck, needs) returns exact
      and round_fills(exact, needs, pour_step) returns stations {
    any row in pour_rows(stations, needs) {
      any slot in deck.slots {
        needed = drawn(schedule, reagent, needs) + slot.trough.dead_volume
        fill = to_pour(needed, reagent, slot.trough, needs, pour_step)
        row[0] == slot.position
          and row[1] == reagent
          and row[3] == decimal_with_commas(fill)
          and needed <= fill < needed + pour_step
          and fill <= slot.trough.capacity
          and not empty_positions(stations).has(slot.position)
      }
    }
  }

  // The plan has a station for the reagent, and no empty one shares that station's position.
  if set_up(schedule, deck, needs) returns exact
      and round_fills(exact, needs, pour_step) returns stations {
    prove any station in stations { station.holds(reagent) }
    prove every station in stations {
      if station.pour is not none { not empty_positions(stations).has(station.slot.position) }
    }
  }
}

// The harm that fixing has to prevent: the robot draws from where a file says that a reagent is,
// and the operator has poured it somewhere else, or poured another there.
pub proof fn keeps_to_the_files(
  schedule: [Aspiration],
  bare: Deck,
  mentions: [Mention],
  needs: Needs,
  pour_step: PourStep,
  said: Mention,
) {
  require bare.slots.all_distinct(slot => spelling_key(slot.position)), mentions.has(said)
  claim if said.position is some(position)
      and with_fixes(bare, mentions) returns deck
      and set_up(schedule, deck, needs) returns exact
      and round_fills(exact, needs, pour_step) returns stations {
    every row in pour_rows(stations, needs) {
      (spelling_key(row[0]) == spelling_key(position)) == (row[1] == said.reagent)
    }
  }

  // The deck has the reagent fixed at that position alone, and the plan keeps to the deck.
  if said.position is not none
      and with_fixes(bare, mentions) returns deck
      and set_up(schedule, deck, needs) returns exact
      and round_fills(exact, needs, pour_step) returns stations {
    prove any slot in deck.slots { said.points_to(slot) }
    prove every slot in deck.slots { said.points_to(slot) == (slot.fixed == said.reagent) }
    prove deck.fixes(said.reagent)
    prove every station in stations {
      if station.pour is some(pour) {
        said.points_to(station.slot) == (pour.reagent == said.reagent)
      }
    }

    prove every row in pour_rows(stations, needs) {
      any station in stations { shows(row, station, needs) }
    }
  }
}

// The harm that the list has to prevent: an operator who follows the sheet pours a solvent into a
// trough that it attacks, or finds that the bottle doesn't hold the fill.
pub proof fn keeps_to_the_list(
  schedule: [Aspiration],
  deck: Deck,
  needs: Needs,
  pour_step: PourStep,
) {
  claim if needs.list is some(list)
      and set_up(schedule, deck, needs) returns exact
      and round_fills(exact, needs, pour_step) returns stations {
    every row in pour_rows(stations, needs) {
      if list.get(row[1]) is some(listing) {
        (if listing.limits.troughs is some(types) { types.has(row[2]) })
          and if listing.limits.stock is some(stock) {
            any fill in 0..=stock { row[3] == decimal_with_commas(fill) }
          }
      }
    }
  }
}
