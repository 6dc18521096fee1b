// The robot's deck, and the troughs that stand on it.
import ./units { Nanolitres }

// A type of trough. Its dead volume is the liquid at the bottom that the tips can't reach.
pub data Trough { name: Text, capacity: Nanolitres, dead_volume: Nanolitres }

// The most that a run can draw from a full trough.
pub fn Trough.usable(self) -> Int { @capacity - @dead_volume }

// A position on the deck, with its trough. If a reagent is fixed there, no other may use it.
pub data Slot { position: Text, trough: Trough, fixed: Text? = none }

pub type Deck { pub readonly slots: List<Slot> = [] }
  claim @slots.all_distinct(slot => slot.position)

pub fn Deck.new() -> Deck { Deck {} }

// Returns false if the deck already has that position.
pub fn Deck.add(edit self, take slot: Slot) -> Bool {
  claim result == not (old @slots).any(each => each.position == old slot.position)
  claim @slots == if result { old @slots + [old slot] } else { old @slots }

  if @slots.any(each => each.position == slot.position) { return false }
  @slots.push(slot)
  true
}

// Returns the same deck, with `reagent_at(position)` as what's fixed at each position.
pub fn Deck.with_fixed(self, reagent_at: fn(Str) -> Text?) -> Deck {
  Deck { slots: @slots.map(slot => Slot { ..slot, fixed: reagent_at(slot.position) }) }
}

// Returns where the reagent is fixed, or none if it may go in any trough that's free.
pub fn Deck.home_of(self, reagent: Str) -> read Slot? {
  @slots.first_where(slot => slot.fixed == reagent)
}

pub spec fn Deck.fixes(self, reagent: Str) -> Bool {
  any slot in @slots { slot.fixed == reagent }
}

// Putting the reagent there neither moves it from a fixed position nor takes another's.
pub spec fn Deck.allows(self, slot: Slot, reagent: Str) -> Bool {
  slot.fixed == reagent or (slot.fixed is none and not @fixes(reagent))
}
