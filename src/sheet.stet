// The words that people read: the setup sheet, and why a schedule was refused.
import unicode
import ./deck { Deck }
import ./plan { Demand, Station }
import ./units { Nanolitres, in_millilitres }

pub data Sheet { title: Text, text: Text }

pub fn Sheet.new(schedule_name: Str, stations: [Station], overage: Nanolitres) -> Sheet {
  var rows: List<List<Text>> = [
    ["Position", "Reagent", "Trough", "Fill (nL)", "Fill (mL)", "Capacity (mL)"],
  ]
  var unused = List<Text>()
  for station in stations {
    slot = station.slot
    if station.pour is some(pour) {
      rows.push([
        slot.position,
        pour.reagent,
        slot.trough.name,
        pour.fill.with_commas(),
        in_millilitres(pour.fill),
        in_millilitres(slot.trough.capacity),
      ])
    } else {
      unused.push(slot.position)
    }
  }

  title = "Deck setup sheet for {schedule_name}"
  var text = "{title}\n\n"
  text += unicode.format_table(rows, [:left, :left, :left, :right, :right, :right])
  if not unused.is_empty() { text += "\nLeave empty: {unused.join(", ")}\n" }
  text += "\nPour at least the fill, and no more than the capacity. Each fill covers the\n"
  text += "aspirations, {overage.with_commas()} nL of overage per channel, and the dead volume.\n"
  Sheet { title, text }
}

// Says why a reagent was left without a trough.
pub fn why_unplaced(demand: Demand, deck: Deck) -> Text {
  lead = "\"{demand.reagent}\" won't fit: the run draws {demand.volume.with_commas()} nL of it"
  most = deck.slots.map(slot => slot.trough.usable()).max()
    else return "{lead}, and the deck has no troughs"
  if most < demand.volume {
    "{lead}, and no trough holds more than {most.with_commas()} nL above its dead volume"
  } else {
    "{lead}, and every trough that's large enough is needed for another reagent"
  }
}

pub fn why_uncounted(reagent: Str) -> Text {
  "\"{reagent}\" won't fit: the run draws more than {Int.max_value().with_commas()} nL of it"
}
