// The reasons that are given when a schedule is refused for lack of room or stock.
import ./deck { Deck, Slot }
import ./plan { Demand, NoRoom }
import ./reagents { Limits }

// Says why each reagent was left without a trough.
pub fn why_refused(refusal: NoRoom, deck: Deck) -> List<Text> {
  refusal.uncounted.map(reagent => why_uncounted(reagent, deck))
    + refusal.unplaced.map(demand => why_unplaced(demand, deck))
}

fn why_too_small(home: Slot) -> Text {
  "it's fixed at {home.position}, whose trough only holds "
    + "{home.trough.usable().with_commas()} nL above its dead volume"
}

// "trough", or if the reagent may only go in some types, "Deep or Strip trough".
fn describe_trough(limits: Limits) -> Text {
  if limits.troughs is some(types) { "{types.keys().join(" or ")} trough" } else { "trough" }
}

// If the stock is all that rules out some trough, gives the least fill that one of those needs.
fn describe_shortfall(demand: Demand, deck: Deck) -> Text? {
  stock = try demand.limits.stock
  short = deck.slots.filter(slot => demand.suits_but_for_stock(slot) and not demand.suits(slot))
  fill = demand.volume + try short.map(slot => slot.trough.dead_volume).min()
  "a fill of at least {fill.with_commas()} nL, but the stock is {stock.with_commas()} nL"
}

fn why_not_at_home(demand: Demand, home: Slot, deck: Deck) -> Text {
  if home.trough.usable() < demand.volume { return why_too_small(home) }
  if describe_shortfall(demand, deck) is some(shortfall) {
    return "it's fixed at {home.position}, where it needs {shortfall}"
  }

  "it's fixed at {home.position}, whose trough is {home.trough.name}, "
    + "but it may only go in a {describe_trough(demand.limits)}"
}

fn would_fit_a_fixed_trough(demand: Demand, deck: Deck) -> Bool {
  deck.slots.any(slot => {
    slot.fixed is not none
      and demand.volume <= slot.trough.usable()
      and demand.limits.allows_type(slot.trough)
  })
}

fn why_no_trough(demand: Demand, deck: Deck) -> Text {
  trough = describe_trough(demand.limits)
  allowed = deck.slots.filter_map(slot => if demand.limits.allows_type(slot.trough) {
    slot.trough.usable()
  } else {
    none
  })

  most = allowed.max() else return "the deck has no {trough}s"
  if most < demand.volume {
    return "no {trough} holds more than {most.with_commas()} nL above its dead volume"
  }

  // A fixed trough isn't always needed: its reagent may be unused, or too much for it.
  taken = if would_fit_a_fixed_trough(demand, deck) { "fixed or needed" } else { "needed" }
  crowded = "every {trough} that's large enough is {taken} for another reagent"
  shortfall = describe_shortfall(demand, deck) else return crowded
  if deck.slots.any(slot => demand.suits(slot)) {
    "{crowded}, or needs {shortfall}"
  } else {
    "any trough that it could go in needs {shortfall}"
  }
}

fn why_unplaced(demand: Demand, deck: Deck) -> Text {
  reason = match deck.home_of(demand.reagent) {
    some(home) => why_not_at_home(demand, home, deck)
    none => why_no_trough(demand, deck)
  }

  volume = demand.volume.with_commas()
  "\"{demand.reagent}\" won't fit: the run draws {volume} nL of it, and {reason}"
}

fn why_uncounted(reagent: Str, deck: Deck) -> Text {
  lead = "\"{reagent}\" won't fit: the run draws more than {Int.max_value().with_commas()} nL of it"
  if deck.home_of(reagent) is some(home) { "{lead}, and {why_too_small(home)}" } else { lead }
}
