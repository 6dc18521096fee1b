// What each reagent needs, by the lab's standing list.
import ./deck { Trough }
import ./units { Nanolitres }

// What keeps a reagent out of a trough that's large enough. A field that's none says nothing.
pub data Limits {
  troughs: Set<Text>? = none,  // the only types that it may go in, as the troughs file spells them
  stock: Nanolitres? = none,   // the most that can be poured, dead volume included
}

pub fn Limits.is_empty(self) -> Bool { @troughs is none and @stock is none }

pub fn Limits.allows_type(self, trough: Trough) -> Bool {
  if @troughs is some(types) { types.has(trough.name) } else { true }
}

// Whether the stock is enough to draw that volume from the trough.
pub fn Limits.has_stock_for(self, volume: Nanolitres, trough: Trough) -> Bool {
  if @stock is some(stock) { volume <= stock - trough.dead_volume } else { true }
}

// What the list says of one reagent.
pub data Listing { overage: Nanolitres? = none, limits: Limits = Limits {} }

// `overage` is for each reagent that has none of its own. `list` is none if the run has no list.
pub data Needs { overage: Nanolitres, list: Map<Text, Listing>? = none }

pub fn Needs.listing_of(self, reagent: Str) -> read Listing? { @list?.get(reagent) }

// The extra that each channel takes in each aspiration of the reagent.
pub fn Needs.overage_of(self, reagent: Str) -> Nanolitres {
  claim if @list is some(list)
      and list.get(reagent) is some(listing)
      and listing.overage is some(own) {
    result == own
  } else {
    result == @overage
  }

  @listing_of(reagent)?.overage else @overage
}

pub fn Needs.limits_of(self, reagent: Str) -> Limits { @listing_of(reagent)?.limits else Limits {} }

// By the list, the reagent may go in that type of trough, and there's enough of it for that fill.
pub spec fn Needs.permits(self, reagent: Str, trough: Trough, fill: Int) -> Bool {
  if @list is some(list) and list.get(reagent) is some(listing) {
    (if listing.limits.troughs is some(types) { types.has(trough.name) })
      and if listing.limits.stock is some(stock) { fill <= stock }
  }
}
