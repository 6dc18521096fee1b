import random
import ./reagents { Listing }

// Each pair is a trough's capacity and its dead volume. The positions are P0, P1 and so on, and
// `fixed` has the reagents that are fixed at some of them.
fn deck_of(troughs: [(Int, Int)], fixed: Map<Int, Text> = Map()) -> Deck {
  var deck = Deck.new()
  for at, (capacity, dead_volume) in troughs {
    trough = Trough { name: "T{at}", capacity, dead_volume }
    expect deck.add(Slot { position: "P{at}", trough, fixed: fixed.get(at) })
  }

  deck
}

fn draw(reagent: Str, volume_per_channel: Int, channels: Int = 1) -> Aspiration {
  Aspiration { reagent, volume_per_channel, channels }
}

fn pours(
  schedule: [Aspiration],
  troughs: [(Int, Int)],
  overage: Int = 0,
  fixed: [(Int, Text)] = [],
  limits: [(Text, Limits)] = [],
  pour_step: PourStep = 1,
) -> Text {
  list = Map.of(limits, ((reagent, its)) => (copy reagent, Listing { limits: its }))
  needs = Needs { overage, list }
  round_fills(set_up(schedule, deck_of(troughs, Map.of_pairs(fixed)), needs), needs, pour_step)
    .map(station => if station.pour is some(pour) { "{pour.reagent}={pour.fill}" } else { "-" })
    .join(" ")
}

test "a fill covers the aspirations, each channel's overage and the dead volume" {
  expect pours([draw("a", 50, 8), draw("a", 10, 2)], [(1000, 100)], 3) == "a=550"
}

test "a trough may be filled to its capacity, and not a nanolitre more" {
  expect pours([draw("a", 10, 8)], [(100, 12)], 1) == "a=100"
  expect pours([draw("a", 10, 8)], [(100, 13)], 1) fails NoRoom {
    unplaced: [Demand { reagent: "a", volume: 88, is_fixed: false, limits: _ }],
    uncounted: [],
  }
}

test "a small reagent leaves the only large trough to a large one" {
  expect pours([draw("small", 5), draw("large", 500)], [(1000, 1), (100, 10)])
    == "large=501 small=15"
}

test "a trough is judged by what can be drawn from it, and not by its capacity" {
  expect pours([draw("a", 80), draw("b", 40)], [(200, 150), (100, 10)]) == "b=190 a=90"
}

test "the trough that wastes least is used, and ties go by the order of the files" {
  expect pours([draw("a", 5), draw("b", 5)], [(100, 20), (100, 10), (100, 10)]) == "- a=15 b=15"
}

test "a reagent is never split between troughs" {
  expect pours([draw("a", 150)], [(100, 0), (100, 0)]) fails NoRoom {
    unplaced: [Demand { reagent: "a", volume: 150, is_fixed: false, limits: _ }],
    uncounted: [],
  }
}

test "every reagent that's left without a trough is named" {
  unplaced = [Demand { reagent: "huge", volume: 900 }, Demand { reagent: "b", volume: 60 }]
  expect pours(
    [draw("b", 60), draw("a", 70), draw("huge", 900), draw("c", 1)],
    [(100, 0), (9, 0)],
  ) fails NoRoom { unplaced, uncounted: [] }
}

test "an empty schedule pours nothing, and an empty deck holds nothing" {
  expect pours([], [(100, 0)]) == "-"
  expect pours([draw("a", 0)], []) fails NoRoom {
    unplaced: [Demand { reagent: "a", volume: 0, is_fixed: false, limits: _ }],
    uncounted: [],
  }
}

test "a fixed reagent keeps its trough, even if another would waste less" {
  expect pours([draw("a", 5), draw("b", 9)], [(100, 20), (100, 10), (100, 15)], fixed: [(0, "a")])
    == "a=25 b=19 -"
}

test "a fixed reagent is never moved, and its trough goes to no other" {
  unplaced = [
    Demand { reagent: "a", volume: 50, is_fixed: true },
    Demand { reagent: "c", volume: 1 },
  ]
  expect pours([draw("a", 50), draw("b", 2), draw("c", 1)], [(100, 0), (49, 0)], fixed: [
    (1, "a"),
  ]) fails NoRoom { unplaced, uncounted: [] }
}

test "a trough that's fixed for a reagent that isn't used stays empty" {
  expect pours([draw("a", 5)], [(100, 0), (100, 10)], fixed: [(0, "b")]) == "- a=15"
}

fn only(types: [Text]) -> Limits { Limits { troughs: Set.of(types) } }

test "a reagent only goes in a type of trough that it may go in" {
  expect pours([draw("a", 5)], [(100, 0), (100, 9)], limits: [("a", only(["T1"]))]) == "- a=14"
  expect pours([draw("a", 5)], [(100, 0)], limits: [("a", only(["T1"]))]) fails NoRoom { .. }
}

test "a fill may be the whole stock, and not a nanolitre more" {
  expect pours([draw("a", 5)], [(100, 9)], limits: [("a", Limits { stock: 14 })]) == "a=14"
  expect pours([draw("a", 5)], [(100, 9)], limits: [("a", Limits { stock: 13 })]) fails NoRoom {
    ..,
  }
}

test "larger reagents move along to make room for one with limits" {
  schedule = [draw("a", 30), draw("b", 20), draw("c", 10)]
  limits: List<(Text, Limits)> = [("b", only(["T0", "T1"])), ("c", Limits { stock: 11 })]
  expect pours(schedule, [(99, 1), (99, 2), (99, 4), (99, 3)], limits: limits) == "c=11 b=22 - a=33"
}

test "a reagent that's moved aside gets back the best trough that wastes no more" {
  schedule = [draw("a", 30), draw("b", 20), draw("c", 10)]
  troughs = [(99, 1), (99, 1), (99, 1), (99, 0)]
  expect pours(schedule, troughs, limits: [("c", only(["T3"]))]) == "a=31 b=21 - c=10"
}

test "the least total comes before the largest reagent's own dead volume" {
  schedule = [draw("a", 30), draw("b", 20)]
  expect pours(schedule, [(99, 1), (99, 4), (99, 5)], limits: [("b", only(["T0", "T2"]))])
    == "b=21 a=34 -"
}

test "a fixed reagent isn't moved for its own limits, or for another's" {
  (limited, trough): (Text, Text) = each(("a", "T1"), ("b", "T0"))
  schedule = [draw("a", 9), draw("b", 5)]
  troughs = [(100, 0), (100, 0), (100, 0)]
  expect pours(schedule, troughs, fixed: [(0, "a")], limits: [
    (limited, only([trough])),
  ]) fails NoRoom { .. }
}

test "the whole fill is rounded up once, and a multiple stays as it is" {
  expect pours([draw("a", 11, 2), draw("a", 1)], [(999, 3), (999, 4)], 1, pour_step: 50) == "a=50 -"
  expect pours([draw("a", 51), draw("b", 50), draw("c", 0)], [(999, 0); 3], pour_step: 50)
    == "a=100 b=50 c=0"
}

test "a fill may be rounded up to the capacity, and stays exact if it would go over" {
  expect pours([draw("a", 60), draw("b", 55)], [(100, 1), (99, 1)], pour_step: 50) == "a=100 b=56"
}

test "a fill may be rounded up to the whole stock, and stays exact if it would go over" {
  limits: List<(Text, Limits)> = [("a", Limits { stock: 100 }), ("b", Limits { stock: 99 })]
  expect pours([draw("a", 60), draw("b", 55)], [(999, 1); 2], limits: limits, pour_step: 50)
    == "a=100 b=56"
}

test "a reagent isn't moved to a trough that would hold its rounded fill" {
  expect pours([draw("a", 60)], [(999, 2), (99, 1)], pour_step: 50) == "- a=61"
}

test "the largest steps and fills don't overflow" {
  most = Int.max_value()
  expect pours([draw("a", 1)], [(most, 0)], pour_step: most) == "a={most}"
  expect pours([draw("a", most)], [(most, 0)], pour_step: each(2, most - 1, most)) == "a={most}"
}

test "a deck can't have one position twice" {
  var deck = deck_of([(100, 0)])
  trough = Trough { name: "other", capacity: 1, dead_volume: 0 }
  expect not deck.add(Slot { position: "P0", trough })
}

// The least dead volume of any arrangement, found by trying them all, or none if none fits.
fn least_waste(volumes: [Int], troughs: [(Int, Int)]) -> Int? {
  volume = volumes.first() else return 0
  var wastes = List<Int>()
  for at, (capacity, dead) in troughs {
    if volume + dead > capacity { continue }
    others = troughs[..at] + troughs[at + 1..]
    if least_waste(volumes[1..], others) is some(rest) { wastes.push(dead + rest) }
  }

  wastes.min()
}

type Small = Int where 0 <= it <= 12
type FewVolumes = List<Small> where it.size <= 5
type FewTroughs = List<(Small, Small)> where it.size <= 6

test "a plan is found whenever one exists, and none wastes less" (
  volumes: FewVolumes,
  shapes: FewTroughs,
) {
  troughs = shapes.map(((usable, dead)) => (usable + dead, Int(dead)))
  schedule = List.filled_by(volumes.size, at => draw("r{at}", volumes[at]))
  plain_volumes = volumes.map(volume => Int(volume))
  if least_waste(plain_volumes, troughs) is some(waste) {
    stations = set_up(schedule, deck_of(troughs), Needs { overage: 0 })
    expect stations.sum(station => station.pour?.fill else 0) == plain_volumes.sum() + waste
  } else {
    expect set_up(schedule, deck_of(troughs), Needs { overage: 0 }) fails NoRoom { .. }
  }
}

test "a fixed reagent leaves the others as they'd be on a deck without its trough" (
  volumes: FewVolumes,
  shapes: FewTroughs,
  fixed_volume: Small,
) {
  troughs = shapes.map(((usable, dead)) => (usable + dead, Int(dead)))
  schedule = List.filled_by(volumes.size, at => draw("r{at}", volumes[at]))
  beside = pours(schedule + [draw("x", fixed_volume)], [(12, 0)] + troughs, fixed: [
    (0, "x"),
  ]) catch NoRoom(refusal) {
    expect pours(schedule, troughs) fails NoRoom { unplaced: refusal.unplaced, uncounted: [] }
    return
  }

  expect beside == "x={fixed_volume} {pours(schedule, troughs)}".trim()
}

// A small run with a list. Reagent n is called rn, and has one aspiration on one channel.
data Want { volume: Int, overage: Int?, types: List<Text>?, stock: Int?, fixed_at: Int? }
data World { wants: List<Want>, troughs: List<Trough> }

const world_overage = 1

fn Want.drawn(self) -> Int { @volume + (@overage else world_overage) }

// There are few volumes and types, so that reagents often tie and compete.
fn random_world(edit rng: random.Rng) -> World {
  types = List.filled_by(4, at => {
    dead_volume = rng.below(3)
    Trough { name: "T{at}", capacity: dead_volume + 3 + rng.below(5), dead_volume }
  })

  troughs = List.filled_by(2 + rng.below(5), _ => copy types[rng.below(4)])
  var wants = List<Want>()
  for _ in 0..rng.below(6) {
    at = rng.below(40)
    wants.push(Want {
      volume: rng.below(4),
      overage: if rng.below(2) == 0 { rng.below(3) } else { none },
      types: if rng.below(3) > 0 {
        types.filter(_ => rng.below(3) > 0).map(each => each.name)
      } else {
        none
      },
      stock: if rng.below(4) == 0 { 2 + rng.below(5) } else { none },
      fixed_at: if at < troughs.size and wants.all(want => want.fixed_at != at) {
        at
      } else {
        none
      },
    })
  }

  World { wants, troughs }
}

// The deck's row for each of these reagents, by `set_up`.
fn World.planned(self, reagents: [Int]) -> List<Int> {
  var deck = Deck.new(), schedule = List<Aspiration>(), list = Map<Text, Listing>()
  for at, trough in @troughs {
    fixed = @wants.find_where(want => want.fixed_at == at).map(n => "r{n}")
    expect deck.add(Slot { position: "P{at}", trough, fixed })
  }

  for n, want in @wants {
    schedule.push(draw("r{n}", want.volume))
    limits = Limits { troughs: want.types.map(types => Set.of(types)), stock: want.stock }
    list["r{n}"] = Listing { overage: want.overage, limits }
  }

  stations = set_up(schedule, deck, Needs { overage: world_overage, list })
  reagents.map(
    n => stations.find_where(each => each.pour?.reagent == "r{n}") else panic("it's poured")
  )
}

// Every layout that works for these reagents, as the deck's row for each.
fn World.layouts(self, reagents: [Int]) -> List<List<Int>> {
  n = reagents.last() else return [[]]
  want = @wants[n]
  var layouts = List<List<Int>>()
  for rows in @layouts(reagents[..reagents.size - 1]) {
    for at, trough in @troughs {
      fill = want.drawn() + trough.dead_volume
      is_open = if want.fixed_at is some(home) {
        at == home
      } else {
        @wants.all(other => other.fixed_at != at)
      }

      if rows.has(at) or not is_open or fill > trough.capacity { continue }
      if want.types is some(types) and not types.has(trough.name) { continue }
      if want.stock is some(stock) and fill > stock { continue }
      layouts.push(rows + [at])
    }
  }

  layouts
}

fn World.waste(self, rows: [Int]) -> Int { rows.sum(at => @troughs[at].dead_volume) }

test "with a list, the plan or the refusal is what a search of every layout gives" {
  var rng = random.new(u64(each(0..4))), planned = 0, refused = 0
  for _ in 0..2_000 {
    world = random_world(edit rng)
    in_order =
      List.filled_by(world.wants.size, n => Int(n)).sorted_by(n => (-world.wants[n].drawn(), n))
    var placed = List<Int>(), named = List<Text>()
    for n in in_order {
      if world.layouts(placed + [n]).is_empty() { named.push("r{n}") } else { placed.push(n) }
    }

    rows = world.planned(in_order) catch NoRoom(refusal) {
      expect refusal.unplaced.map(demand => demand.reagent) == named
      refused += 1
      continue
    }

    expect rows == world.layouts(in_order).min_by(layout => {
      (world.waste(layout), layout.map(at => (world.troughs[at].dead_volume, at)))
    })

    planned += 1
  }

  expect planned > 500 and refused > 500
}
