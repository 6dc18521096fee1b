// A run's pipetting schedule, and how much of each reagent it draws.
import ./reagents { Needs }
import ./units { Nanolitres }

pub type Channels = Int where it >= 1, "must be 1 or more"

// One draw from a reagent's trough, on all of `channels` at once.
pub data Aspiration { reagent: Text, volume_per_channel: Nanolitres, channels: Channels }

// What a run draws of each reagent, overage included.
pub data Totals {
  counted: Map<Text, Nanolitres>,  // in order of first use
  uncounted: Set<Text>,            // too much for an Int, so more than any trough's capacity
}

// The sum of the reagent's aspirations, plus its overage for every channel of each.
pub spec fn drawn(schedule: [Aspiration], reagent: Str, needs: Needs) -> Int {
  schedule.sum(each => if each.reagent == reagent {
    each.channels * each.volume_per_channel + each.channels * needs.overage_of(reagent)
  } else {
    0
  })
}

pub spec fn draws_from(schedule: [Aspiration], reagent: Str) -> Bool {
  any each in schedule { each.reagent == reagent }
}

fn Aspiration.added_to(self, total: Nanolitres, overage: Nanolitres) -> Nanolitres? {
  per_channel = try @volume_per_channel.checked_add(overage)
  total.checked_add(try per_channel.checked_mul(@channels))
}

pub fn totals(schedule: [Aspiration], needs: Needs) -> Totals {
  claim every reagent: Text {
    (result.counted.has(reagent) or result.uncounted.has(reagent)) == draws_from(schedule, reagent)
  }

  claim every reagent, total in result.counted { total == drawn(schedule, reagent, needs) }
  claim every reagent in result.uncounted { drawn(schedule, reagent, needs) > Int.max_value() }

  var counted = Map<Text, Nanolitres>(), uncounted = Set<Text>()
  for done, aspiration in schedule {
    invariant every name: Text {
      (counted.has(name) or uncounted.has(name)) == draws_from(schedule[..done], name)
    }

    invariant every name in uncounted { drawn(schedule[..done], name, needs) > Int.max_value() }
    invariant every name: Text {
      if not uncounted.has(name) {
        (counted.get(name) else 0) == drawn(schedule[..done], name, needs)
      }
    }

    reagent = aspiration.reagent
    match aspiration.added_to(counted.get(reagent) else 0, needs.overage_of(reagent)) {
      some(total) => counted[reagent] = total
      none => _ = uncounted.add(reagent)
    }
  }

  counted.retain((reagent, _) => not uncounted.has(reagent))
  Totals { counted, uncounted }
}

// What's drawn before an aspiration, and in it, is no more than what the whole run draws.
pub proof fn drawn_so_far(schedule: [Aspiration], needs: Needs, index: Size) {
  require index < schedule.size

  spec next = schedule[index]
  spec before = drawn(schedule[..index], next.reagent, needs)
  claim before >= 0
  claim before + next.channels * (next.volume_per_channel + needs.overage_of(next.reagent))
    <= drawn(schedule, next.reagent, needs)
}
