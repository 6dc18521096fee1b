// The command: reads the input files, plans the deck, and prints the setup sheet.
import cli
import io
import printf
import system
import ./inputs
import ./plan
import ./rows { BadRow }
import ./schedule { TooMuchToCount }
import ./sheet { Sheet }
import ./units { Nanolitres }

// Works out which reagent goes in which trough, and prints the deck setup sheet.
data Options {
  schedule: cli.File,      // CSV of reagent, volume_per_channel_nl, channels
  deck: cli.File,          // CSV of position, trough
  troughs: cli.File,       // CSV of trough, capacity_nl, dead_volume_nl
  overage_nl: Nanolitres,  // the extra that each channel takes in each aspiration
}

Options is cli.Cli { schedule as "SCHEDULE" }

table Outcome | exit_code: u8 {
  refused     | 1
  bad_input   | 2
  not_sent    | 3
}

// Why a run stopped, with a line for each reason.
data Stop { outcome: Outcome, reasons: List<Text> }

fn stop(outcome: Outcome, take reason: Text) -> Stop { Stop { outcome, reasons: [reason] } }

fn load<T: Owned>(file: cli.File, parse: fn(Str) -> T fails BadRow) -> T {
  text = io.read_text(file.path()) catch e { fail stop(:bad_input, "{e.unquoted()}") }
  parse(text) catch bad {
    fail stop(:bad_input, "{file.path()}, line {bad.line}: {bad.problem}")
  }
}

fn make_sheet(options: Options) -> Sheet {
  aspirations = load(options.schedule, inputs.parse_schedule)
  troughs = load(options.troughs, inputs.parse_troughs)
  deck = load(options.deck, text => inputs.parse_deck(text, troughs))
  stations = plan.set_up(aspirations, deck, options.overage_nl) catch e {
    reasons: List<Text> = match e {
      plan.NoRoom(no_room) => no_room.unplaced.map(demand => sheet.why_unplaced(demand, deck))
      TooMuchToCount(too_much) => [sheet.why_uncounted(too_much.reagent)]
    }

    fail Stop { outcome: :refused, reasons }
  }

  Sheet.new(printf.replace_control_chars("{options.schedule.path()}"), stations, options.overage_nl)
}

fn run(options: Options) {
  setup = make_sheet(options)
  io.write_stdout(setup.text) catch e { fail stop(:not_sent, "couldn't print the sheet: {e}") }
}

fn main() -> u8 {
  options = cli.read<Options>("deck-sheet") catch e { return cli.report(e) }
  run(options) catch stopped {
    for reason in stopped.reasons { Log.line("deck-sheet: {system.unquoted_line(reason)}") }
    return stopped.outcome.exit_code
  }

  0
}
