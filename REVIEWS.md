# Reviews

## 2027-01-07, at fc629e8

One small bug. Apart from the cases for the owner below, I found no wrong fill, layout or recipient,
and no panic.

### The bug: two blank headings are refused if they hold a space

With this schedule, the example's deck and troughs, and `--overage-nl 2000 --no-mail`:

```text
reagent, , volume_per_channel_nl, , channels
Beads, , 45000, , 96
```

- **The right answer** is a sheet with 5,712,000 nL of Beads at A2. NOTES.md says that spaces and
  tabs around a cell are ignored, and that any number of headings may be empty.
- **The program** gives no sheet, and exits with 2: `line 1: two columns have the same name`.

The same happens with the blank headings at the end, with a tab for the space, and in the deck, the
troughs and the reagent list. A file is accepted if its blank headings have no spaces, or if one has
a space and the other has two.

### For the owner to decide

I saw each of these give a sheet and exit code 0. All but the second are in README.md or NOTES.md.

1. **A schedule that's cut short gives a short fill, with no warning.** `Ethanol,200000,96` cut to
   `Ethanol,200000,9` covers 1.818 mL of a draw of 19.392 mL. If only the header is left, the sheet
   leaves every trough empty. Should a last row with no line ending, or no rows, get a warning?
2. **A ditto mark in the `reagent` column can become a reagent.** A bare `"` is refused, but a
   spreadsheet saves it as `""""`. With `Ethanol,200000,96` and then `"""",200000,96`, Ethanol's
   fill covers half of the run, and a reagent called `"` gets a trough. A curly `”` does the same.
   Should a name that has only quote marks be refused?
3. **A column with a heading that's nearly right fixes nothing, with no warning.** With `Beads` at
   A1 under the deck's `reagents` or the schedule's `deck position`, the sheet has Beads at A2, and
   says to leave A1 empty. Should such a heading get a warning?
4. **The operator never sees the two warnings,** since they're in neither the sheet nor the mail.
   If the deck fixes `Bead` at A1 and the schedule has `Beads`, the sheet leaves A1 empty. If the
   list spells `Tris-HCl` with a non-breaking hyphen, that reagent loses its own overage and its
   trough types. Should the sheet carry those warnings?
5. **Names that only look alike count as two, with no warning.** `Tris-HCl` with two kinds of hyphen
   gets two troughs, each with part of the fill. `A1` and `A01` each get a reagent. And the mail for
   `ann@lаb.example`, with a Cyrillic а, goes to `xn--lb-7kc.example`, though the message shows the
   address as it was typed. Should any of these be refused?
6. **Stray quote marks can still hide a row that's also short of a cell.** Under a header that ends
   with `note`, the lines `Beads,45000,96,"mix` and `EtOH,200000,96"` give a sheet with no EtOH.
   That takes three slips at once.
7. **A fill that can't be rounded stays exact, with no mark on the sheet,** as 2.192000 mL does in a
   2.4 mL trough with a step of 0.5 mL. This is the open question in NOTES.md.

### What I tried

- 20,000 random runs of the built program against a separate search of every layout, with fixed
  positions, trough types, stocks, overages, ties and pour steps. The layouts, the fills, the
  reagents that a refusal names and its least fill all agreed.
- Volumes and steps at 0 and at the largest allowed, and about thirty other spellings of a number.
- Ditto marks, notes with line breaks, other line endings and encodings, invisible characters, a
  file pasted twice, a file through a link or a pipe, and the sheet piped back in.
- A relay on the loopback address that refuses, hangs up, stalls or answers nonsense. Also odd
  names, addresses, file names and passwords, shifts across time zones, and a full or closed output.
- Reagents with limits that force long chains of moves. At worst, 100 on 100 positions took 0.02 s,
  384 on 384 took 0.9 s, and 1,000 on 1,000 took 14 s. A list of 200,000 reagents took 0.9 s.
