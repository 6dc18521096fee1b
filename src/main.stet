// The command: reads the input files, plans the deck, and prints and mails the setup sheet.
import cli
import io
import printf
import system
import ./cells { has_letter_or_digit }
import ./cross_check
import ./csv_file { CsvFile }
import ./deck { Deck }
import ./delivery { Mailer }
import ./inputs { Files }
import ./mistakes { Mistake }
import ./plan { PourStep }
import ./reagents { Needs }
import ./refusals
import ./roster
import ./schedule { Aspiration }
import ./sheet { Sheet }
import ./slips { Slip }
import ./sources { Source }
import ./units { Nanolitres }

// Nothing is printed or mailed for a schedule that was refused.
claim before io.write_stdout(_) { plan.set_up returned _ }
claim before Mailer.send(_, _, _) { plan.set_up returned _ }

// `file` was made, as that source, from the text of the file that the command line names.
spec fn was_read(named: cli.File, source: Source, file: CsvFile) -> Bool {
  any io.read_text(path, _) returned contents {
    path == named.path()
      and any CsvFile.new(made_as, text) returned made {
        made_as == source and text == contents and identical(made, file)
      }
  }
}

// The plan is made from the files and the overage that the command line gives.
claim before inputs.parse_schedule(file) {
  any cli.read<Options>(_, _, _, _, _) returned options {
    was_read(options.schedule, :schedule, file)
  }
}

claim before inputs.parse_troughs(file) {
  any cli.read<Options>(_, _, _, _, _) returned options {
    was_read(options.troughs, :troughs, file)
  }
}

claim before inputs.parse_deck(file, troughs) {
  (any inputs.parse_troughs(_) returned parsed { identical(parsed, troughs) })
    and any cli.read<Options>(_, _, _, _, _) returned options {
      was_read(options.deck, :deck, file)
    }
}

claim before inputs.parse_reagents(file, troughs) {
  (any inputs.parse_troughs(_) returned parsed { identical(parsed, troughs) })
    and any cli.read<Options>(_, _, _, _, _) returned options {
      options.reagents is some(named) and was_read(named, :reagents, file)
    }
}

claim before cross_check.check_files_and_fix_positions(deck, mentions) {
  any inputs.parse_deck(_, _) returned deck_file {
    any inputs.parse_schedule(_) returned schedule_file {
      deck == deck_file.deck and any cli.read<Options>(_, _, _, _, _) returned options {
        if options.reagents is none {
          mentions == deck_file.mentions + schedule_file.mentions
        } else {
          any inputs.parse_reagents(_, _) returned listed {
            mentions == deck_file.mentions + schedule_file.mentions + listed.mentions
          }
        }
      }
    }
  }
}

claim before plan.set_up(aspirations, deck, needs) {
  (any inputs.parse_schedule(_) returned schedule_file { aspirations == schedule_file.aspirations })
    and cross_check.check_files_and_fix_positions returned deck
    and any cli.read<Options>(_, _, _, _, _) returned options {
      needs.overage == options.overage_nl
    }
}

claim before plan.set_up(_, _, needs) {
  any cli.read<Options>(_, _, _, _, _) returned options {
    if options.reagents is none {
      needs.list is none
    } else {
      any inputs.parse_reagents(_, _) returned listed { needs.list == listed.list }
    }
  }
}

// The sheet is made from that plan, with its fills rounded to the command line's step.
claim before plan.round_fills(stations, needs, pour_step) {
  (any cli.read<Options>(_, _, _, _, _) returned options { pour_step == options.pour_step_nl })
    and any plan.set_up(_, _, planned_needs) returned planned {
      stations == planned and identical(needs, planned_needs)
    }
}

claim before Sheet.new(_, stations, needs, _) {
  any plan.round_fills(_, planned_needs, _) returned rounded {
    stations == rounded and identical(needs, planned_needs)
  }
}

// No trough goes to a mere mark, such as a ditto mark that stands for the reagent above it.
claim before Sheet.new(_, stations, _, _) {
  every station in stations {
    if station.pour is some(pour) { has_letter_or_digit(pour.reagent) }
  }
}

// Nothing but that sheet is printed, and it's printed before it's mailed.
claim before io.write_stdout(text) {
  any Sheet.new(_, _, _, _) returned made { text == made.text }
}

claim before Mailer.send(_, sent, _) {
  Sheet.new returned sent and any io.write_stdout(text) returned _ { text == sent.text }
}

claim never uses Stdout except [io.write_stdout, cli.read, cli.report]

// Whatever standard error has been told by then is on the sheet too, so the operator sees it.
claim before io.write_stdout(text) {
  every say(message) returned _ { text.contains(sheet.warning_line(message)) }
}

claim never uses Log except [say, cli.read, cli.report, Mailer.from_settings, Mailer.send]
claim never uses Stderr except [cli.read, cli.report]

// Mail only goes to the operator whom the roster file has on shift, at the time on the clock.
claim before roster.parse(file) {
  any cli.read<Options>(_, _, _, _, _) returned options {
    options.roster is some(named) and was_read(named, :roster, file)
  }
}

claim before roster.current_shift(shifts, now) {
  roster.parse returned shifts and last Clock.now returned now
}

claim before Mailer.send(_, _, operator) {
  any roster.current_shift(_, _) returned found { found?.operator == operator }
}

// A run tries the mail at most once.
claim before Mailer.send(_, _, _) { Mailer.send never called }
claim never uses network except [Mailer.send]

// Prints the deck setup sheet for a pipetting schedule, and mails it to the operator on shift.
// Set SMTP to the relay's HOST:PORT, MAIL_FROM to the sender's address, and if the relay needs a
// login, SMTP_LOGIN to user:password@HOST.
data Options {
  schedule: cli.File,  // CSV of reagent, volume_per_channel_nl, channels, optional position
  deck: cli.File,      // CSV of position, trough, optional reagent
  troughs: cli.File,   // CSV of trough, capacity_nl, dead_volume_nl
  // the extra that each channel takes in each aspiration, unless --reagents says
  overage_nl: Nanolitres,
  // round each fill up to a multiple of this, if its trough and its stock allow
  pour_step_nl: PourStep = 1,
  reagents: cli.File?,  // CSV of reagent, overage_nl, troughs, stock_nl
  roster: cli.File?,    // CSV of operator, email, start, end
  no_mail: Bool,        // only print the sheet
  no_tls: Bool,         // use a relay on this machine that has no TLS
}
  where no_mail or roster is not none,
    "give --roster to mail the sheet, or --no-mail to only print it"

Options is cli.Cli { schedule as "SCHEDULE" }

fn Options.file(self, source: Source) -> cli.File {
  match source {
    :schedule => @schedule
    :troughs => @troughs
    :deck => @deck
    :reagents => @reagents else panic("only a list that was given is read")
    :roster => @roster else panic("Options has a roster unless it's --no-mail")
  }
}

fn Options.name_of(self, source: Source) -> Text { "{@file(source).path()}" }

table Outcome | exit_code: u8 {
  refused     | 1
  bad_input   | 2
  not_sent    | 3
  unconfirmed | 4
}

// Why a run stopped, with a line for each reason.
data Stop { outcome: Outcome, reasons: List<Text> }

fn stop(outcome: Outcome, take reason: Text) -> Stop { Stop { outcome, reasons: [reason] } }

spec fn has_all_that_was_said(warnings: [Text]) -> Bool {
  every say(message) returned _ { warnings.has(message) }
}

// Says each warning at once, in case the run stops, and keeps it for the sheet.
fn warn(options: Options, edit warnings: List<Text>, found: [Slip]) {
  for warning in found.map(slip => slip.warning(source => options.name_of(source))) {
    invariant has_all_that_was_said(warnings)

    say(warning)
    warnings.push(warning)
  }
}

fn read_text(options: Options, source: Source) -> Text {
  io.read_text(options.file(source).path()) catch e { fail stop(:bad_input, "{e.unquoted()}") }
}

// Reads one of the sheet's files, and gives all the warnings about it. The one for a cut comes
// before any mistake, since the cut may be the cause.
fn load<T: Owned>(
  options: Options,
  source: Source,
  edit warnings: List<Text>,
  parse: fn(CsvFile) -> T fails Mistake,
) -> T {
  text = read_text(options, source)
  warn(options, edit warnings, slips.in_ending(source, text))
  file = CsvFile.new(source, text)
  parsed = parse(file)
  warn(options, edit warnings, slips.in_headings(file))
  parsed
}

fn load_files(options: Options, edit warnings: List<Text>) -> Files {
  schedule = load(options, :schedule, edit warnings, inputs.parse_schedule)
  troughs = load(options, :troughs, edit warnings, inputs.parse_troughs)
  deck = load(options, :deck, edit warnings, file => inputs.parse_deck(file, troughs))
  if options.reagents is none { return Files { schedule, deck, reagents: none } }
  reagents = load(options, :reagents, edit warnings, file => inputs.parse_reagents(file, troughs))
  Files { schedule, deck, reagents }
}

// What's to be planned, from files that agree with each other.
data Job { aspirations: List<Aspiration>, deck: Deck, needs: Needs }

// Every warning is given here, and so before any refusal, since a slip may be what took the room.
fn load_job(options: Options, edit warnings: List<Text>) -> Job {
  files = load_files(options, edit warnings)
  deck = cross_check.check_files_and_fix_positions(files.deck.deck, files.mentions())
  warn(options, edit warnings, slips.across(files))

  var needs = Needs { overage: options.overage_nl }
  if take files.reagents is some(listed) { needs.list = listed.list }
  Job { aspirations: files.schedule.aspirations, deck, needs }
}

fn make_sheet(options: Options) -> Sheet {
  var warnings = List<Text>()
  job = load_job(options, edit warnings)
  exact = plan.set_up(job.aspirations, job.deck, job.needs) catch refusal {
    fail Stop { outcome: :refused, reasons: refusals.why_refused(refusal, job.deck) }
  }

  rounded = plan.round_fills(exact, job.needs, options.pour_step_nl)
  prove has_all_that_was_said(warnings)  // And Sheet.new gives each of them a line.
  Sheet.new(printf.replace_control_chars(options.name_of(:schedule)), rounded, job.needs, warnings)
}

fn print(setup: Sheet) {
  io.write_stdout(setup.text) catch e {
    fail stop(:not_sent, "the sheet couldn't be printed, and wasn't mailed: {e}")
  }
}

// The sheet is printed first, so that the deck can be set up even if the mail can't be sent.
fn print_and_mail(options: Options) {
  mailer = Mailer.from_settings(not options.no_tls) catch e { fail stop(:bad_input, "{e}") }
  shifts = roster.parse(CsvFile.new(:roster, read_text(options, :roster)))
  setup = make_sheet(options)
  print(setup)

  now = Clock.now()
  shift = roster.current_shift(shifts, now)
    else fail stop(:not_sent, "the sheet wasn't mailed: nobody is on shift at {now}")
  address = shift.operator.address.as_str()
  mailer.send(setup, shift.operator) catch e {
    fail match e {
      :not_sent(why) => stop(:not_sent, "the sheet wasn't mailed to {address}: {why}")
      :unconfirmed(why) => stop(:unconfirmed, "the sheet may not have reached {address}: {why}")
    }
  }

  say("mailed the sheet to {shift.operator.name} <{address}>")
}

fn run(options: Options) {
  {
    if options.no_mail { print(make_sheet(options)) } else { print_and_mail(options) }
  } catch Mistake(mistake) {
    fail stop(:bad_input, mistake.message(source => options.name_of(source)))
  }
}

// Writes a line to standard error, with any control characters escaped.
fn say(message: Str) { Log.line("deck-sheet: {system.unquoted_line(message)}") }

fn main() -> u8 {
  // A run only ends with 0 if the sheet was printed and, unless it's --no-mail, mailed.
  claim if result == 0 {
    after cli.read<Options>(_, _, _, _, _) returned given {
      io.write_stdout returned _ and (given.no_mail or Mailer.send returned _)
    }
  }

  options = cli.read<Options>("deck-sheet") catch e { return cli.report(e) }
  run(options) catch stopped {
    for reason in stopped.reasons { say(reason) }
    return stopped.outcome.exit_code
  }

  0
}
