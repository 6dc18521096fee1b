import ./deck { Trough }

fn deep() -> Trough {
  Trough { name: "Deep", capacity: 100_000_999, dead_volume: 1_999 }
}

test "a reagent that would just fit a trough isn't said to be too large for it" {
  var deck = Deck.new()
  expect deck.add(Slot { position: "A1", trough: deep() })
  expect why_unplaced(Demand { reagent: "a", volume: 99_999_000 }, deck)
    .ends_with("every trough that's large enough is needed for another reagent")
  expect why_unplaced(Demand { reagent: "a", volume: 99_999_001 }, deck)
    .ends_with("no trough holds more than 99,999,000 nL above its dead volume")
}

test "a trough that's fixed, but may stand empty, isn't said to be needed" {
  var deck = Deck.new()
  trough = Trough { name: "Shallow", capacity: 100, dead_volume: 10 }
  expect deck.add(Slot { position: "A1", trough, fixed: "b" })
  expect deck.add(Slot { position: "A2", trough: deep() })
  expect why_unplaced(Demand { reagent: "a", volume: 90 }, deck)
    .ends_with("every trough that's large enough is fixed or needed for another reagent")
  expect why_unplaced(Demand { reagent: "a", volume: 91 }, deck)
    .ends_with("every trough that's large enough is needed for another reagent")
  expect why_unplaced(Demand { reagent: "b", volume: 91 }, deck)
    .ends_with("it's fixed at A1, whose trough only holds 90 nL above its dead volume")
}

// Why a reagent that draws this much has no place on a deck of four types. Only B7 is fixed, for
// the reagent called "fixed".
fn reason(volume: Int, types: List<Text>? = none, stock: Int? = none, reagent: Str = "a") -> Text {
  var deck = Deck.new()
  for (position, name, capacity, dead_volume) in [
    ("A1", "Deep", 9_000, 4_000),
    ("A2", "Low", 3_000, 1_000),
    ("A3", "Strip", 100, 10),
    ("B7", "Glass", 1_000, 500),
  ] {
    fixed: Text? = if position == "B7" { "fixed" } else { none }
    expect deck.add(Slot { position, trough: Trough { name, capacity, dead_volume }, fixed })
  }

  limits = Limits { troughs: types.map(names => Set.of(names)), stock }
  demand = Demand { reagent, volume, is_fixed: reagent == "fixed", limits }
  why_unplaced(demand, deck).cut_text("of it, and ").1 else panic("there's a reason")
}

test "a reason only speaks of the types that the reagent may go in" {
  expect reason(1, ["Wide"]) == "the deck has no Wide troughs"
  expect reason(2_001, ["Strip", "Low"])
    == "no Strip or Low trough holds more than 2,000 nL above its dead volume"
  expect reason(1, ["Low"]) == "every Low trough that's large enough is needed for another reagent"
  expect reason(1, ["Glass"])
    == "every Glass trough that's large enough is fixed or needed for another reagent"
}

test "the least fill is for a trough that would do but for the stock" {
  // The strip is too small, and the glass is fixed for another.
  expect reason(100, stock: 1_099)
    == "any trough that it could go in needs a fill of at least 1,100 nL, but the stock is 1,099 nL"
  expect reason(100, ["Deep"], 0)
    == "any trough that it could go in needs a fill of at least 4,100 nL, but the stock is 0 nL"
}

test "the stock isn't blamed for what a trough's size or another reagent rules out" {
  crowded = "every trough that's large enough is needed for another reagent"
  expect reason(600, stock: 1_600)
    == "{crowded}, or needs a fill of at least 4,600 nL, but the stock is 1,600 nL"
  expect reason(600, stock: 4_600) == crowded
  expect reason(5_001, stock: 0) == "no trough holds more than 5,000 nL above its dead volume"
}

test "a fixed reagent's reason gives its position" {
  expect reason(501, stock: 0, reagent: "fixed")
    == "it's fixed at B7, whose trough only holds 500 nL above its dead volume"
  expect reason(500, ["Deep", "Low"], 0, "fixed")
    == "it's fixed at B7, whose trough is Glass, but it may only go in a Deep or Low trough"
  expect reason(500, ["Glass"], 999, "fixed")
    == "it's fixed at B7, where it needs a fill of at least 1,000 nL, but the stock is 999 nL"
}
