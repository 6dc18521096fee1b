// Proofs that follow a run from its inputs, through the plan and the rounding, to the sheet's rows.
// Nothing here runs. The claims in main.stet show that the command makes these same calls.
import ./cells { spelling_key }
import ./cross_check { Mention, check_files_and_fix_positions }
import ./deck { Deck }
import ./plan { PourStep, round_fills, set_up, to_pour }
import ./reagents { Needs }
import ./schedule { Aspiration, drawn }
import ./sheet { empty_positions, pour_rows, shows }

// The harm that a sheet has to prevent: an operator who follows it leaves out a reagent, pours too
// little of one, or pours more than its trough holds.
pub proof fn gives_every_reagent(
  schedule: [Aspiration],
  deck: Deck,
  needs: Needs,
  pour_step: PourStep,
  index: Size,
) {
  require index < schedule.size

  spec reagent = schedule[index].reagent
  claim if set_up(schedule, deck, needs) returns exact
      and round_fills(exact, needs, pour_step) returns stations {
    any row in pour_rows(stations, needs) {
      any slot in deck.slots {
        needed = drawn(schedule, reagent, needs) + slot.trough.dead_volume
        fill = to_pour(needed, reagent, slot.trough, needs, pour_step)
        row[0] == slot.position
          and row[1] == reagent
          and row[3] == decimal_with_commas(fill)
          and needed <= fill < needed + pour_step
          and fill <= slot.trough.capacity
          and not empty_positions(stations).has(slot.position)
      }
    }
  }

  // The plan has a station for the reagent, and no empty one shares that station's position.
  if set_up(schedule, deck, needs) returns exact
      and round_fills(exact, needs, pour_step) returns stations {
    prove any station in stations { station.holds(reagent) }
    prove every station in stations {
      if station.pour is not none { not empty_positions(stations).has(station.slot.position) }
    }
  }
}

// The harm that fixing has to prevent: the robot draws from where a file says that a reagent is,
// and the operator has poured it somewhere else, or poured another there.
pub proof fn keeps_to_the_files(
  schedule: [Aspiration],
  bare: Deck,
  mentions: [Mention],
  needs: Needs,
  pour_step: PourStep,
  said: Mention,
) {
  require bare.slots.all_distinct(slot => spelling_key(slot.position)), mentions.has(said)
  claim if said.position is some(position)
      and check_files_and_fix_positions(bare, mentions) returns deck
      and set_up(schedule, deck, needs) returns exact
      and round_fills(exact, needs, pour_step) returns stations {
    every row in pour_rows(stations, needs) {
      (spelling_key(row[0]) == spelling_key(position)) == (row[1] == said.reagent)
    }
  }

  // The deck has the reagent fixed at that position alone, and the plan keeps to the deck.
  if said.position is not none
      and check_files_and_fix_positions(bare, mentions) returns deck
      and set_up(schedule, deck, needs) returns exact
      and round_fills(exact, needs, pour_step) returns stations {
    prove any slot in deck.slots { said.points_to(slot) }
    prove every slot in deck.slots { said.points_to(slot) == (slot.fixed == said.reagent) }
    prove deck.fixes(said.reagent)
    prove every station in stations {
      if station.pour is some(pour) {
        said.points_to(station.slot) == (pour.reagent == said.reagent)
      }
    }

    prove every row in pour_rows(stations, needs) {
      any station in stations { shows(row, station, needs) }
    }
  }
}

// The harm that the list has to prevent: an operator who follows the sheet pours a solvent into a
// trough that it attacks, or finds that the bottle doesn't hold the fill.
pub proof fn keeps_to_the_list(
  schedule: [Aspiration],
  deck: Deck,
  needs: Needs,
  pour_step: PourStep,
) {
  claim if needs.list is some(list)
      and set_up(schedule, deck, needs) returns exact
      and round_fills(exact, needs, pour_step) returns stations {
    every row in pour_rows(stations, needs) {
      if list.get(row[1]) is some(listing) {
        (if listing.limits.troughs is some(types) { types.has(row[2]) })
          and if listing.limits.stock is some(stock) {
            any fill in 0..=stock { row[3] == decimal_with_commas(fill) }
          }
      }
    }
  }
}
