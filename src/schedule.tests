import ./reagents { Listing }

fn draw(reagent: Str, volume_per_channel: Nanolitres, channels: Channels) -> Aspiration {
  Aspiration { reagent, volume_per_channel, channels }
}

test "every channel of every aspiration draws its volume and the overage" {
  schedule = [draw("Buffer", 50_000, 8), draw("Enzyme", 2_000, 1), draw("Buffer", 10_000, 96)]
  expect totals(schedule, Needs { overage: 500 }).counted
    == Map.of_pairs([("Buffer", 1_412_000), ("Enzyme", 2_500)])
}

test "an aspiration of nothing still takes its overage" {
  expect totals([draw("Buffer", 0, 8)], Needs { overage: 500 }).counted
    == Map.of_pairs([("Buffer", 4_000)])
}

test "a total that's too large to count names its reagent" {
  most = Int.max_value()
  expect totals([draw("Buffer", most, 1)], Needs { overage: 0 }).counted
    == Map.of_pairs([("Buffer", most)])
  expect totals([draw("Buffer", most, 1)], Needs { overage: 1 }).uncounted.keys() == ["Buffer"]
  expect totals([draw("Buffer", 2, most)], Needs { overage: 0 }).uncounted.keys() == ["Buffer"]
  expect totals([draw("Dye", most, 1), draw("Dye", 1, 1)], Needs { overage: 0 }).uncounted.keys()
    == ["Dye"]
}

test "a total that's too large to count stays so, and the others are still counted" {
  schedule = [draw("a", 1, 1), draw("b", 2, Int.max_value()), draw("b", 1, 1), draw("c", 3, 1)]
  expect totals(schedule, Needs { overage: 0 })
    == Totals { counted: Map.of_pairs([("a", 1), ("c", 3)]), uncounted: Set.of(["b"]) }
}

test "a reagent's own overage, even 0, replaces the run's" {
  list: Map<Text, Listing> =
    Map.of_pairs([("a", Listing { overage: 0 }), ("b", Listing { overage: 7 }), ("c", Listing {})])
  schedule = ["a", "b", "c", "d"].map(reagent => draw(reagent, 10, 2))
  expect totals(schedule, Needs { overage: 5, list }).counted.values() == [20, 34, 30, 30]
}
