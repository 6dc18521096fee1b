// What each reagent needs, by the lab's standing list.
import ./fixing { Mention }
import ./units { Nanolitres }

// What the list says of one reagent. A field that's none says nothing.
pub data Listing { overage: Nanolitres? = none }

// `overage` is for each reagent that has none of its own. `list` is none if the run has no list.
pub data Needs { overage: Nanolitres, list: Map<Text, Listing>? = none }

pub fn Needs.listing_of(self, reagent: Str) -> read Listing? { @list?.get(reagent) }

// The extra that each channel takes in each aspiration of the reagent.
pub fn Needs.overage_of(self, reagent: Str) -> Nanolitres {
  @listing_of(reagent)?.overage else @overage
}

// The schedule's first mention of each reagent that the list leaves out. Each may be a typing slip.
pub fn Needs.unlisted(self, in_schedule: [Mention]) -> List<Mention> {
  list = @list else return []
  var named = Set<Text>()
  in_schedule.filter(mention => not list.has(mention.reagent) and named.add(mention.reagent))
}
