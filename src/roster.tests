const header = "operator,email,start,end\n"

// It's out of order, Ben's shift overlaps Ann's, and Cy shares Ben's.
const rota = """
  Ben,ben@lab.example,2027-01-07T13:30:00Z,2027-01-07T22:00:00Z
  Dee,dee@lab.example,9999-01-01T00:00:00Z,9999-01-02T00:00:00Z
  Ann,ann@lab.example,2027-01-07T07:00:00+01:00,2027-01-07T15:00:00+01:00
  Cy,cy@lab.example,2027-01-07T13:30:00Z,2027-01-07T22:00:00Z
  """

fn shifts_in(rows: Str) -> List<Shift> { parse(CsvFile.new(:roster, "{header}{rows}")) }

fn on_shift(rows: Str, at: Str) -> Text {
  now = time.parse(at) else panic("that's a time")
  current_shift(shifts_in(rows), now)?.operator.name else "nobody"
}

test "a shift runs from its start until just before its end" {
  expect on_shift(rota, "2027-01-07T05:59:59Z") == "nobody"
  expect on_shift(rota, "2027-01-07T06:00:00Z") == "Ann"
  expect on_shift(rota, "2027-01-07T21:59:59Z") == "Ben"
  expect on_shift(rota, "2027-01-07T22:00:00Z") == "nobody"
  expect on_shift(rota, "9999-01-01T12:00:00Z") == "Dee"
  expect on_shift("", "2027-01-07T12:00:00Z") == "nobody"
}

test "at a handover it's the incoming operator who is listed first" {
  expect on_shift(rota, "2027-01-07T13:29:59Z") == "Ann"
  expect on_shift(rota, "2027-01-07T13:30:00Z") == "Ben"
}

fn problem_in(row: Str) -> Text {
  _ = shifts_in(row) catch bad { return "{bad.origin.line}: {bad.problem}" }
  "none"
}

test "a shift can't end at the moment when it starts" {
  expect problem_in("Ann,ann@lab.example,2027-01-07T06:00:00Z,2027-01-07T07:00:00+01:00")
    == "2: end must be after start"
}

test "a shift needs one address, and times that are in order and have offsets" {
  email = each("", "ann", "a@lab.example b@lab.example", "\"a@lab.example\r\nBcc: b@x.example\"")
  expect problem_in("Ann,{email},2027-01-07T06:00:00Z,2027-01-07T14:00:00Z")
    == "2: email must be one address, such as ann@example.com"
  expect problem_in("Ann,ann@lab.example,2027-01-07T06:00:00,2027-01-07T14:00:00Z")
    == "2: start must be a time with its offset, such as 2027-01-07T06:00:00+01:00"
  expect problem_in("Ann,ann@lab.example,2027-01-07T22:00:00Z,2027-01-07T06:00:00Z")
    == "2: end must be after start"
}

test "an address may have accents, but nothing that's invisible" {
  times = "2027-01-07T06:00:00Z,2027-01-07T14:00:00Z"
  expect problem_in("Zoe,zo\u{eb}@b\u{fc}ro.example,{times}") == "none"

  mark = each("\u{ad}", "\u{200b}", "\u{200d}", "\u{2060}", "\u{fe0f}", "\u{feff}")
  email = each("{mark}zoe@lab.example", "z{mark}oe@lab.example", "zoe@lab.example{mark}")
  expect problem_in("Zoe,{email},{times}").starts_with("2: email ")
}
