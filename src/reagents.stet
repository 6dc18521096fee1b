// What each reagent needs, by the lab's standing list.
import ./units { Nanolitres }

// What the list says of one reagent. A field that's none says nothing.
pub data Listing { overage: Nanolitres? = none }

// `overage` is for each reagent that has none of its own. `list` is none if the run has no list.
pub data Needs { overage: Nanolitres, list: Map<Text, Listing>? = none }

pub fn Needs.listing_of(self, reagent: Str) -> read Listing? { @list?.get(reagent) }

// The extra that each channel takes in each aspiration of the reagent.
pub fn Needs.overage_of(self, reagent: Str) -> Nanolitres {
  @listing_of(reagent)?.overage else @overage
}
