import ./deck { Slot, Trough }
import ./plan { Pour }
import ./reagents { Listing }

fn station(position: Str, take pour: Pour?) -> Station {
  trough = Trough { name: "Deep", capacity: 100_000_999, dead_volume: 1_999 }
  Station { slot: Slot { position, trough }, pour }
}

// The lines between the title and the closing advice.
fn instructions(stations: [Station]) -> Text {
  (before_advice, _) =
    Sheet.new("run.csv", stations, Needs { overage: 0 }, []).text.cut_text("\n\nPour at least")
  before_advice.trim_prefix("Deck setup sheet for run.csv\n\n")
}

test "no volume is rounded" {
  stations = [
    station("A1", Pour { reagent: "Buffer", fill: 12_345_678 }),
    station("A2", Pour { reagent: "Enzyme", fill: 2_001 }),
  ]
  expect instructions(stations) == """
    Position  Reagent  Trough   Fill (nL)  Fill (mL)  Capacity (mL)
    A1        Buffer   Deep    12,345,678  12.345678     100.000999
    A2        Enzyme   Deep         2,001   0.002001     100.000999
    """
}

test "a reagent that draws nothing is still poured, up to the dead volume" {
  stations = [
    station("B2", none),
    station("A1", Pour { reagent: "Water", fill: 1_999 }),
    station("B1", none),
  ]
  expect instructions(stations) == """
    Position  Reagent  Trough  Fill (nL)  Fill (mL)  Capacity (mL)
    A1        Water    Deep        1,999   0.001999     100.000999

    Leave empty: B2, B1
    """
}

test "with nothing to pour, every trough is left empty" {
  expect instructions([station("A1", none), station("A2", none)]) == """
    Position  Reagent  Trough  Fill (nL)  Fill (mL)  Capacity (mL)

    Leave empty: A1, A2
    """
}

test "the overage is given exactly" {
  expect Sheet.new("run.csv", [], Needs { overage: 1_234 }, []).text
    .contains(" 1,234 nL of overage per channel")
}

test "with a list, each row gives its reagent's overage" {
  stations = [
    station("A1", Pour { reagent: "Buffer", fill: 12_345_678 }),
    station("A2", Pour { reagent: "Enzyme", fill: 2_001 }),
  ]
  needs = Needs { overage: 1_234, list: Map.of_pairs([("Enzyme", Listing { overage: 0 })]) }
  expect Sheet.new("run.csv", stations, needs, []).text == """
    Deck setup sheet for run.csv

    Position  Reagent  Trough   Fill (nL)  Fill (mL)  Capacity (mL)  Overage (nL)
    A1        Buffer   Deep    12,345,678  12.345678     100.000999         1,234
    A2        Enzyme   Deep         2,001   0.002001     100.000999             0

    Pour at least the fill, and no more than the capacity. Each fill covers the
    aspirations, the overage shown per channel, and the dead volume.

    """
}
