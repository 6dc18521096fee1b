# Notes

## Open questions about the spec

- **Is an aspiration's volume for one channel, or for the whole head?** It's taken to be for one
  channel, so 8 channels at 50,000 nL draw 400,000 nL before overage. The column is called
  `volume_per_channel_nl`, so that nobody has to guess.
- **Where does the overage come from?** The spec gives no figure. It's one number for the whole run,
  and the command requires it, since a default could leave a trough short.
- **Does the deck layout say where a reagent goes?** No. It says which trough stands at each
  position, and the command chooses. The robot's method has to take its positions from the sheet.
- **Who is on shift?** Whoever a roster file lists for the moment when the command is run. Where
  shifts overlap, it's the operator who started last, and among those, the one listed first.

## Rules that must always hold

1. A trough never runs dry. Its fill covers every aspiration, the overage on every channel of each,
   and its dead volume.
2. I'm never told to pour more than a trough holds.
3. Every reagent in the schedule is at exactly one position, and no position holds two reagents.
4. A schedule is refused for lack of room only if there's no way to fit it on the deck, and then
   I'm told which reagent won't fit.
5. A refused schedule gets no sheet, printed or mailed.
6. The sheet goes to the operator on shift and nobody else, and I'm never told that it was mailed
   when it wasn't.
