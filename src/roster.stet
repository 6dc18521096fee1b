// Who is on shift, and when.
import csv
import smtp
import time
import unicode
import ./cells { Name }
import ./csv_file { CsvFile }
import ./mistakes { Mistake }
import ./sources { Origin }

// A shift includes the moment of its start, but not that of its end.
pub data Shift { operator: smtp.Mailbox, start: Moment, end: Moment }

data ShiftRow is csv.Csv { operator: Name, email: Text, start: Text, end: Text }

fn parse_time(text: Str, column: Str, origin: Origin) -> Moment {
  time.parse(text) else fail Mistake {
    origin,
    problem: "{column} must be a time with its offset, such as 2027-01-07T06:00:00+01:00",
  }
}

// Pasting an address can bring one along, and it's then another mailbox that looks the same.
fn has_invisible_char(address: smtp.Address) -> Bool {
  address.as_str().char_list().any(unicode.is_default_ignorable)
}

pub fn parse(file: CsvFile) -> List<Shift> {
  // An address has no character that's hidden from someone who reads the roster.
  claim if succeeds {
    every shift in result { not has_invisible_char(shift.operator.address) }
  }

  var shifts = List<Shift>()
  file.each_row<ShiftRow>((origin, row) => {
    address = smtp.Address.parse_international(row.email)
      else fail Mistake { origin, problem: "email must be one address, such as ann@example.com" }
    if has_invisible_char(address) {
      fail Mistake { origin, problem: "email has an invisible character: type it again" }
    }

    start = parse_time(row.start, "start", origin)
    end = parse_time(row.end, "end", origin)
    if end <= start { fail Mistake { origin, problem: "end must be after start" } }
    shifts.push(Shift { operator: smtp.Mailbox { name: row.operator, address }, start, end })
  })

  shifts
}

// During a handover this is the incoming shift, whose operator will still be there for the run.
pub fn current_shift(shifts: [Shift], now: Moment) -> Shift? {
  claim (result is not none) == any shift in shifts { shift.start <= now < shift.end }
  claim if result is some(chosen) { shifts.has(chosen) and chosen.start <= now < chosen.end }
  claim if result is some(chosen) {
    every shift in shifts {
      if shift.start <= now < shift.end { shift.start <= chosen.start }
    }
  }

  // Of shifts that began together, it's the one that's listed first.
  claim if result is some(chosen) {
    shifts.first_where(shift => shift.start == chosen.start and now < shift.end) == chosen
  }

  shifts.filter(shift => shift.start <= now < shift.end).min_by(shift => now - shift.start)
}
