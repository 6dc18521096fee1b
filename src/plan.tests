import ./deck { Trough }

// Each pair is a trough's capacity and its dead volume. The positions are P0, P1 and so on, and
// `fixed` has the reagents that are fixed at some of them.
fn deck_of(troughs: [(Int, Int)], fixed: Map<Int, Text> = Map()) -> Deck {
  var deck = Deck.new()
  for at, (capacity, dead_volume) in troughs {
    trough = Trough { name: "T{at}", capacity, dead_volume }
    expect deck.add(Slot { position: "P{at}", trough, fixed: fixed.get(at) })
  }

  deck
}

fn draw(reagent: Str, volume_per_channel: Int, channels: Int = 1) -> Aspiration {
  Aspiration { reagent, volume_per_channel, channels }
}

fn pours(
  schedule: [Aspiration],
  troughs: [(Int, Int)],
  overage: Int = 0,
  fixed: [(Int, Text)] = [],
) -> Text {
  set_up(schedule, deck_of(troughs, Map.of_pairs(fixed)), Needs { overage })
    .map(station => if station.pour is some(pour) { "{pour.reagent}={pour.fill}" } else { "-" })
    .join(" ")
}

test "a fill covers the aspirations, each channel's overage and the dead volume" {
  expect pours([draw("a", 50, 8), draw("a", 10, 2)], [(1000, 100)], 3) == "a=550"
}

test "a trough may be filled to its capacity, and not a nanolitre more" {
  expect pours([draw("a", 10, 8)], [(100, 12)], 1) == "a=100"
  expect pours([draw("a", 10, 8)], [(100, 13)], 1) fails NoRoom {
    unplaced: [Demand { reagent: "a", volume: 88 }],
    uncounted: [],
  }
}

test "a small reagent leaves the only large trough to a large one" {
  expect pours([draw("small", 5), draw("large", 500)], [(1000, 1), (100, 10)])
    == "large=501 small=15"
}

test "a trough is judged by what can be drawn from it, and not by its capacity" {
  expect pours([draw("a", 80), draw("b", 40)], [(200, 150), (100, 10)]) == "b=190 a=90"
}

test "the trough that wastes least is used, and ties go by the order of the files" {
  expect pours([draw("a", 5), draw("b", 5)], [(100, 20), (100, 10), (100, 10)]) == "- a=15 b=15"
}

test "a reagent is never split between troughs" {
  expect pours([draw("a", 150)], [(100, 0), (100, 0)]) fails NoRoom {
    unplaced: [Demand { reagent: "a", volume: 150 }],
    uncounted: [],
  }
}

test "every reagent that's left without a trough is named" {
  unplaced = [Demand { reagent: "huge", volume: 900 }, Demand { reagent: "b", volume: 60 }]
  expect pours(
    [draw("b", 60), draw("a", 70), draw("huge", 900), draw("c", 1)],
    [(100, 0), (9, 0)],
  ) fails NoRoom { unplaced, uncounted: [] }
}

test "an empty schedule pours nothing, and an empty deck holds nothing" {
  expect pours([], [(100, 0)]) == "-"
  expect pours([draw("a", 0)], []) fails NoRoom {
    unplaced: [Demand { reagent: "a", volume: 0 }],
    uncounted: [],
  }
}

test "a fixed reagent keeps its trough, even if another would waste less" {
  expect pours([draw("a", 5), draw("b", 9)], [(100, 20), (100, 10), (100, 15)], fixed: [(0, "a")])
    == "a=25 b=19 -"
}

test "a fixed reagent is never moved, and its trough goes to no other" {
  unplaced = [Demand { reagent: "a", volume: 50 }, Demand { reagent: "c", volume: 1 }]
  expect pours([draw("a", 50), draw("b", 2), draw("c", 1)], [(100, 0), (49, 0)], fixed: [
    (1, "a"),
  ]) fails NoRoom { unplaced, uncounted: [] }
}

test "a trough that's fixed for a reagent that isn't used stays empty" {
  expect pours([draw("a", 5)], [(100, 0), (100, 10)], fixed: [(0, "b")]) == "- a=15"
}

test "a deck can't have one position twice" {
  var deck = deck_of([(100, 0)])
  trough = Trough { name: "other", capacity: 1, dead_volume: 0 }
  expect not deck.add(Slot { position: "P0", trough })
}

// The least dead volume of any arrangement, found by trying them all, or none if none fits.
fn least_waste(volumes: [Int], troughs: [(Int, Int)]) -> Int? {
  volume = volumes.first() else return 0
  var wastes = List<Int>()
  for at, (capacity, dead) in troughs {
    if volume + dead > capacity { continue }
    others = troughs[..at] + troughs[at + 1..]
    if least_waste(volumes[1..], others) is some(rest) { wastes.push(dead + rest) }
  }

  wastes.min()
}

type Small = Int where 0 <= it <= 12
type FewVolumes = List<Small> where it.size <= 5
type FewTroughs = List<(Small, Small)> where it.size <= 6

test "a plan is found whenever one exists, and none wastes less" (
  volumes: FewVolumes,
  shapes: FewTroughs,
) {
  troughs = shapes.map(((usable, dead)) => (usable + dead, Int(dead)))
  schedule = List.filled_by(volumes.size, at => draw("r{at}", volumes[at]))
  plain_volumes = volumes.map(volume => Int(volume))
  if least_waste(plain_volumes, troughs) is some(waste) {
    stations = set_up(schedule, deck_of(troughs), Needs { overage: 0 })
    expect stations.sum(station => station.pour?.fill else 0) == plain_volumes.sum() + waste
  } else {
    expect set_up(schedule, deck_of(troughs), Needs { overage: 0 }) fails NoRoom { .. }
  }
}

test "a fixed reagent leaves the others as they'd be on a deck without its trough" (
  volumes: FewVolumes,
  shapes: FewTroughs,
  fixed_volume: Small,
) {
  troughs = shapes.map(((usable, dead)) => (usable + dead, Int(dead)))
  schedule = List.filled_by(volumes.size, at => draw("r{at}", volumes[at]))
  beside = pours(schedule + [draw("x", fixed_volume)], [(12, 0)] + troughs, fixed: [
    (0, "x"),
  ]) catch NoRoom(refusal) {
    expect pours(schedule, troughs) fails NoRoom { unplaced: refusal.unplaced, uncounted: [] }
    return
  }

  expect beside == "x={fixed_volume} {pours(schedule, troughs)}".trim()
}
