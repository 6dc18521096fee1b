// Rounds a plan's fills up to volumes that can be measured at the bench.
part of plan

// The fills are to be multiples of this many nanolitres. A step of 1 leaves them exact.
pub type PourStep = Int where it >= 1, "must be 1 or more"

// A fill stays exact if the next multiple would overflow the trough, or be more than the stock.
fn Pour.rounded(self, trough: Trough, needs: Needs, pour_step: PourStep) -> Pour {
  extra = (-@fill).floor_mod(pour_step)
  if extra > trough.capacity - @fill { return self }
  if needs.limits_of(@reagent).stock is some(stock) and extra > stock - @fill { return self }
  Pour { ..self, fill: @fill + extra }
}

// `stations` is what `set_up` returned, so the layout has been chosen from the exact volumes.
pub fn round_fills(stations: [Station], needs: Needs, pour_step: PourStep) -> List<Station> {
  stations.map(station => Station {
    ..station,
    pour: station.pour.map(pour => pour.rounded(station.slot.trough, needs, pour_step)),
  })
}
