# Reviews

## 2027-01-07, at fc629e8

One small bug. Apart from the cases for the owner below, I found no wrong fill, layout or recipient,
and no panic.

### The bug: two blank headings are refused if they hold a space

With this schedule, the example's deck and troughs, and `--overage-nl 2000 --no-mail`:

```text
reagent, , volume_per_channel_nl, , channels
Beads, , 45000, , 96
```

- **The right answer** is a sheet with 5,712,000 nL of Beads at A2. NOTES.md says that spaces and
  tabs around a cell are ignored, and that any number of headings may be empty.
- **The program** gives no sheet, and exits with 2: `line 1: two columns have the same name`.

The same happens with the blank headings at the end, with a tab for the space, and in the deck, the
troughs and the reagent list. A file is accepted if its blank headings have no spaces, or if one has
a space and the other has two.

### For the owner to decide

I saw each of these give a sheet and exit code 0. All but the second are in README.md or NOTES.md.

1. **A schedule that's cut short gives a short fill, with no warning.** `Ethanol,200000,96` cut to
   `Ethanol,200000,9` covers 1.818 mL of a draw of 19.392 mL. If only the header is left, the sheet
   leaves every trough empty. Should a last row with no line ending, or no rows, get a warning?
2. **A ditto mark in the `reagent` column can become a reagent.** A bare `"` is refused, but a
   spreadsheet saves it as `""""`. With `Ethanol,200000,96` and then `"""",200000,96`, Ethanol's
   fill covers half of the run, and a reagent called `"` gets a trough. A curly `”` does the same.
   Should a name that has only quote marks be refused?
3. **A column with a heading that's nearly right fixes nothing, with no warning.** With `Beads` at
   A1 under the deck's `reagents` or the schedule's `deck position`, the sheet has Beads at A2, and
   says to leave A1 empty. Should such a heading get a warning?
4. **The operator never sees the two warnings,** since they're in neither the sheet nor the mail.
   If the deck fixes `Bead` at A1 and the schedule has `Beads`, the sheet leaves A1 empty. If the
   list spells `Tris-HCl` with a non-breaking hyphen, that reagent loses its own overage and its
   trough types. Should the sheet carry those warnings?
5. **Names that only look alike count as two, with no warning.** `Tris-HCl` with two kinds of hyphen
   gets two troughs, each with part of the fill. `A1` and `A01` each get a reagent. And the mail for
   `ann@lаb.example`, with a Cyrillic а, goes to `xn--lb-7kc.example`, though the message shows the
   address as it was typed. Should any of these be refused?
6. **Stray quote marks can still hide a row that's also short of a cell.** Under a header that ends
   with `note`, the lines `Beads,45000,96,"mix` and `EtOH,200000,96"` give a sheet with no EtOH.
   That takes three slips at once.
7. **A fill that can't be rounded stays exact, with no mark on the sheet,** as 2.192000 mL does in a
   2.4 mL trough with a step of 0.5 mL. This is the open question in NOTES.md.

### What I tried

- 20,000 random runs of the built program against a separate search of every layout, with fixed
  positions, trough types, stocks, overages, ties and pour steps. The layouts, the fills, the
  reagents that a refusal names and its least fill all agreed.
- Volumes and steps at 0 and at the largest allowed, and about thirty other spellings of a number.
- Ditto marks, notes with line breaks, other line endings and encodings, invisible characters, a
  file pasted twice, a file through a link or a pipe, and the sheet piped back in.
- A relay on the loopback address that refuses, hangs up, stalls or answers nonsense. Also odd
  names, addresses, file names and passwords, shifts across time zones, and a full or closed output.
- Reagents with limits that force long chains of moves. At worst, 100 on 100 positions took 0.02 s,
  384 on 384 took 0.9 s, and 1,000 on 1,000 took 14 s. A list of 200,000 reagents took 0.9 s.

## 2027-01-07, at 24426ff

The same code, tried where the review above didn't look. Three small bugs, each against a line of
NOTES.md. None gives a wrong sheet, and each ends with an error.

### The bugs

1. **A relay that offers PIPELINING gets 30 seconds for three commands together.** Mail the example
   through a relay that offers it, and takes 12 s to answer each of MAIL, RCPT and DATA.
   - **The right answer** is that the mail is sent, since NOTES.md gives the relay "30 seconds for
     each command". The same relay without PIPELINING gets the mail, in 36 s.
   - **The program** gives up after 30 s and exits with 3: `the exchange with the relay broke off
     (stage: data)`. The sheet is printed, but the operator gets no mail.
2. **Three mistakes between two rows give only one line.**
   - **The right answer** names the earlier line too. NOTES.md says of a mistake, "If it's between
     two rows, the message gives both lines." Two spellings in the deck do get both.
   - **The program** exits with 2, and says only this:

   | Input | Message | Missing |
   |-|-|-|
   | A schedule with rows for `Beads`, `EtOH` and `beads` | `line 4: "beads" looks like "Beads": …` | line 2 |
   | The example's deck, and then `A1,Deep` | `line 6: position "A1" is listed twice` | line 2 |
   | The example's troughs, and then `Deep,5,1` | `line 4: trough "Deep" is listed twice` | line 3 |

3. **A blank row of the reagent list is refused if it has some invisible characters.** The list's
   rows are `Beads,,,` and then `,,,` with U+200E (a direction mark) or U+00AD (a soft hyphen) in
   its first cell.
   - **The right answer** is a sheet. NOTES.md says that a cell of the list is blank if it has only
     spaces and invisible characters, and that blank rows are ignored.
   - **The program** exits with 2: `line 3: reagent must be a name, with no control characters`.

### For the owner to decide

The first four give a sheet and exit code 0, with no warning.

1. **The other files can be cut short too,** though README.md only warns of the schedule. If the
   example's troughs end at `Deep,100000000,4000`, the fill for `Ethanol,400000,96` is 38.596 mL
   where 42.592 mL is needed. The sheet doesn't show dead volumes, so the operator can't tell. A
   list whose last cell is an overage, or a deck whose last cell fixes a reagent, can be cut in the
   same way. Should the sheet show the dead volume?
2. **A thousands comma can be read as another column.** Under
   `reagent,volume_per_channel_nl,channels,note`, the row `Beads,12,500,96` is read as 12 nL on 500
   channels. The fill is 2.206 mL where 2.592 mL is needed. That takes two slips, since the row also
   lacks its last comma. Should there be a limit on the channels?
3. **A schedule's own `overage_nl` column is ignored,** as any other is. With 9,000 there and
   `--overage-nl 2000`, the fill covers 2,000. So is a `repeats` column. Should the command say
   which columns it ignored, or refuse a heading that belongs to another of its files?
4. **Pasted punctuation stays in an address.** With a relay that offers SMTPUTF8, the mail goes to
   `ann@lab.example’`, `‘ann@lab.example` or `ann@lab.example，ben` as typed. My relay accepted
   them, so the command said "mailed". Should the roster refuse them?
5. **tmp/main doesn't run if it's copied by itself.** It needs the `stet-tls-…` file beside it, even
   with `--no-mail`, and otherwise stops with exit code 101 and a message that says so. A link to it
   works. README.md mentions neither that file nor that code.
6. **The mistake that's reported isn't always the earliest in the file.** With an unknown position
   on line 2 of the schedule and a bad volume on line 3, it's line 3. I took "the first mistake" in
   NOTES.md to mean the first that's found.

### What I tried

- Port 465, which works, with a login. Also a certificate for another host, a reply slipped in
  before TLS starts, AUTH LOGIN, a relay with only HELO, SIZE, PIPELINING, and replies that are
  unusual, slow or out of turn. None was called mailed when it wasn't, or got the password wrongly.
- 400 mails with long and awkward names, read back by Python's parser. Both parts, the subject and
  the recipient all matched. Also international domains in other cases and forms.
- A shift that ends while the schedule is read or the mail is sent, three runs at once, and signals
  while the relay is confirming.
- 8,000 random runs, with the wording of each of their 16,719 refusal reasons checked against the
  files and a search of every layout. All were true.
- 6,000 schedules from Python's CSV writer, with quotes, commas and line breaks in their notes. Two
  were refused, by the rule on stray quotes, and the rest had the right fills.
- A spreadsheet's extremes: 16,384 columns, a million blank rows, a note of a million lines, and
  200,000 refused reagents. The slowest took 2 s.
