// Rounds a plan's fills up to volumes that can be measured at the bench.
part of plan

// The fills are to be multiples of this many nanolitres. A step of 1 leaves them exact.
pub type PourStep = Int where it >= 1, "must be 1 or more"

// The same reagent is at the same position, or it's still empty. A fill is no lower, and has gained
// less than a step.
pub spec fn Station.stays_near(self, exact: Station, pour_step: Int) -> Bool {
  @slot == exact.slot and match exact.pour {
    none => @pour is none
    some(least) => @pour is some(pour)
      and pour.reagent == least.reagent
      and least.fill <= pour.fill < least.fill + pour_step
  }
}

// The trough holds that fill, and the stock covers it.
spec fn can_pour(fill: Int, reagent: Str, trough: Trough, needs: Needs) -> Bool {
  fill <= trough.capacity
    and if needs.list is some(list)
        and list.get(reagent) is some(listing)
        and listing.limits.stock is some(stock) {
          fill <= stock
        }
}

// The next multiple of the step if that can be poured, or else the exact fill.
pub spec fn to_pour(
  exact: Int,
  reagent: Str,
  trough: Trough,
  needs: Needs,
  pour_step: PourStep,
) -> Int {
  next = exact.ceil_div(pour_step) * pour_step
  if can_pour(next, reagent, trough, needs) { next } else { exact }
}

// A fill stays exact if the next multiple would overflow the trough, or be more than the stock.
fn Pour.rounded(self, trough: Trough, needs: Needs, pour_step: PourStep) -> Pour {
  claim result.reagent == @reagent and @fill <= result.fill < @fill + pour_step
  claim result.fill == to_pour(@fill, @reagent, trough, needs, pour_step)

  extra = (-@fill).floor_mod(pour_step)
  if extra > trough.capacity - @fill { return self }
  if needs.limits_of(@reagent).stock is some(stock) and extra > stock - @fill { return self }
  Pour { ..self, fill: @fill + extra }
}

// `stations` is what `set_up` returned, so the layout has been chosen from the exact volumes.
pub fn round_fills(stations: [Station], needs: Needs, pour_step: PourStep) -> List<Station> {
  claim result.size == stations.size
  claim every at, station in result { station.stays_near(stations[at], pour_step) }
  claim every at, station in result {
    if stations[at].pour is some(exact) {
      station.pour is some(pour)
        and pour.fill == to_pour(exact.fill, exact.reagent, station.slot.trough, needs, pour_step)
    }
  }

  stations.map(station => Station {
    ..station,
    pour: station.pour.map(pour => pour.rounded(station.slot.trough, needs, pour_step)),
  })
}
