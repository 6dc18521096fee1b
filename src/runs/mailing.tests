// Who gets the mail, and what happens when it can't be sent.
import server/scenarios {
  CommandResult, checkpoint, run_command, set_certificate_problem, set_peer, start_command,
  write_file,
}
import ../main {
  command, example_sheet, has_sheet, in_lab, in_lab_with, mailed_to_ben, roster_header, shift_row,
  stopped,
}

test "the sheet is printed, and mailed to the operator on shift alone" with scenarios {
  in_lab(() => {
    since = checkpoint()
    expect run_command(command()) == CommandResult { stdout: example_sheet, stderr: mailed_to_ben }
    expect since.outgoing_calls("MAIL").size == 1
    sent = since.outgoing_calls("MAIL ben@lab.example")[0]
    expect sent.header("subject") == "Deck setup sheet for schedule.csv"
    expect sent.header("from").contains("<robot@lab.example>")
    expect has_sheet(sent, example_sheet)
  })
}

test "--no-mail only prints, and mail is never skipped without it" with scenarios {
  in_lab(() => {
    since = checkpoint()
    without_roster = command(has_roster: false)
    expect run_command("{command()} --no-mail") == CommandResult { stdout: example_sheet }
    expect run_command("{without_roster} --no-mail") == CommandResult { stdout: example_sheet }
    expect run_command(without_roster).exit_code == 2
    expect since.outgoing_calls("MAIL").is_empty()
  })
}

test "a refused schedule isn't mailed" with scenarios {
  in_lab(() => {
    since = checkpoint()
    expect run_command(command(overage: 2_000_000)).exit_code == 1
    expect since.outgoing_calls("MAIL").is_empty()
  })
}

test "a sheet that can't be printed isn't mailed" with scenarios {
  in_lab(() => {
    since = checkpoint()
    process = start_command(command())
    process.close_output()
    expect process.wait_for_exit(1m) == 3
    expect process.stderr()
      .starts_with("deck-sheet: the sheet couldn't be printed, and wasn't mailed: ")
    expect since.outgoing_calls("MAIL").is_empty()
  })
}

test "a second either side of a handover, the sheet goes to whoever is on shift" with scenarios {
  (handover, address) = each((1s, "ann@lab.example"), (-1s, "ben@lab.example"))
  in_lab(() => {
    shifts = [shift_row("Ann", -8h, handover), shift_row("Ben", handover, 8h)]
    write_file("roster.csv", roster_header + shifts.join(""))
    since = checkpoint()
    expect run_command(command()).exit_code == 0
    expect since.outgoing_calls("MAIL").size == 1
    expect since.outgoing_calls("MAIL {address}").size == 1
  })
}

test "with nobody on shift, the sheet is only printed" with scenarios {
  in_lab(() => {
    write_file("roster.csv", roster_header + shift_row("Ann", -9h, -1h))
    since = checkpoint()
    result = run_command(command())
    expect since.outgoing_calls("MAIL").is_empty()
    expect result.exit_code == 3 and result.stdout == example_sheet
    expect result.stderr.starts_with("deck-sheet: the sheet wasn't mailed: nobody is on shift at ")
  })
}

test "the sheet isn't mailed to an address that only looks like the operator's" with scenarios {
  in_lab(() => {
    write_file("roster.csv", roster_header + shift_row("Ben", -1h, 7h).replace("@", "\u{200b}@"))
    since = checkpoint()
    expect run_command(command())
      == stopped(2, ["roster.csv, line 2: email has an invisible character: type it again"])
    expect since.outgoing_calls("MAIL").is_empty()
  })
}

test "a mistake in the mail's settings stops the run before anything is printed" with scenarios {
  sender = "MAIL_FROM=robot@lab.example"
  (settings, flag, reason): (List<Str>, Str, Str) = each(
    (["SMTP=localhost:25"], "", "MAIL_FROM: is required"),
    ([sender], "", "SMTP: is required"),
    (
      [sender, "SMTP=log"],
      "",
      "SMTP has to be HOST:PORT, with both parts, and no spaces or line breaks around it",
    ),
    (
      [sender, "SMTP=relay.example:25"],
      " --no-tls",
      "SMTP: has to be on this machine for --no-tls",
    ),
    (
      [sender, "SMTP=relay.example:587", "SMTP_LOGIN=a:b@other.example"],
      "",
      "mail: that sign-in is for another host, or has no password",
    ),
    (
      [sender, "SMTP=localhost:25", "SMTP_LOGIN=a:b@localhost"],
      " --no-tls",
      "SMTP_LOGIN: can't be used with --no-tls",
    ),
  )
  in_lab_with(settings, () => {
    expect run_command("{command()}{flag}") == stopped(2, [reason])
  })
}

fn expect_unsent() {
  result = run_command(command())
  expect result.exit_code == 3 and result.stdout == example_sheet
  expect result.stderr.starts_with("deck-sheet: the sheet wasn't mailed to ben@lab.example: ")
}

test "a relay that's down is reported" with scenarios {
  in_lab(() => {
    set_peer("smtp", :down)
    expect_unsent()
  })
}

test "a relay whose certificate is wrong doesn't get the sheet" with scenarios {
  in_lab(() => {
    since = checkpoint()
    set_certificate_problem("smtp", :wrong_host)
    expect_unsent()
    expect since.outgoing_calls("MAIL").is_empty()
  })
}

test "a relay that never confirms the mail may have it" with scenarios {
  in_lab(() => {
    set_peer("smtp", each(:stall, :drop))
    result = run_command(command())
    expect result.exit_code == 4 and result.stdout == example_sheet
    expect result.stderr.starts_with("deck-sheet: the sheet may not have reached ben@lab.example: ")
  })
}

test "a relay that says nothing is given up on after 30 seconds" with scenarios {
  in_lab_with(["SMTP=127.0.0.1:2525", "MAIL_FROM=robot@lab.example"], () => {
    scenarios.listen_at("silent relay", 2525)
    process = start_command("{command()} --no-tls")
    expect process.wait_for_exit(29s) is none
    expect process.wait_for_exit(2s) == 3
  })
}

test "a relay gets ten minutes to confirm the mail" with scenarios {
  (delay, exit_code) = each((9m + 59s, 0), (10m + 1s, 4))
  in_lab(() => {
    set_peer("smtp", :slow(delay))
    expect run_command(command()).exit_code == exit_code
  })
}

test "whatever fails, the sheet is mailed at most once, and 0 means that it was" with scenarios {
  in_lab(() => {
    since = checkpoint()
    result = simulate(() => run_command(command()))
    sent = since.outgoing_calls("MAIL")
    expect sent.size <= 1
    expect sent.all(call => has_sheet(call, example_sheet))
    if result.exit_code == 0 { expect sent.size == 1 }
  })
}
