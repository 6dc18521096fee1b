// Chains of moves, in which what's at each position displaces what's at the next.

// A position that a chain reaches. `from` is the index of the step before, unless it starts here.
pub data Step { at: Size, from: Size? }

pub spec fn reaches(steps: [Step], at: Int) -> Bool {
  any step in steps { step.at == at }
}

// Each step is at a position of its own, and comes after the one that it's from.
pub spec fn are_chains(steps: [Step], size: Int) -> Bool {
  steps.all_distinct(step => step.at) and every index, step in steps {
    step.at < size and if step.from is some(before) { before < index }
  }
}

spec fn follow_moves(steps: [Step], starts: [Size], can_move: fn(Size, Size) -> Bool) -> Bool {
  every step in steps {
    if step.from is some(before) {
      before < steps.size and can_move(steps[before].at, step.at)
    } else {
      starts.has(step.at)
    }
  }
}

// `is_reached` marks the steps' positions, and every move from the first `explored` has been tried.
spec fn is_tracked(
  steps: [Step],
  is_reached: [Bool],
  explored: Int,
  can_move: fn(Size, Size) -> Bool,
) -> Bool {
  (every at, is_marked in is_reached { is_marked == reaches(steps, at) })
    and explored <= steps.size
    and every index in 0..explored {
      every to in 0..is_reached.size {
        if can_move(steps[index].at, to) { is_reached[to] }
      }
    }
}

// Returns a step for each position in `0..size` that a chain from `starts` can reach. Its chain is
// from the first start that has one.
pub fn explore(size: Size, starts: [Size], can_move: fn(Size, Size) -> Bool) -> List<Step> {
  proved require every start in starts { start < size }
  claim are_chains(result, size) and follow_moves(result, starts, can_move)

  // Nothing that can be reached is left out.
  claim every start in starts { reaches(result, start) }
  claim every step in result {
    every to in 0..size {
      if can_move(step.at, to) { reaches(result, to) }
    }
  }

  var steps = List<Step>(), is_reached = List.filled(size, false), next = 0
  for done, start in starts {
    invariant are_chains(steps, size) and follow_moves(steps, starts, can_move)
    invariant is_tracked(steps, is_reached, next, can_move) and next == steps.size
    invariant every each in starts[..done] { is_reached[each] }

    if is_reached[start] { continue }
    is_reached[start] = true
    steps.push(Step { at: start, from: none })
    while next < steps.size {
      invariant are_chains(steps, size) and follow_moves(steps, starts, can_move)
      invariant is_tracked(steps, is_reached, next, can_move)
      invariant every each in starts[..done + 1] { is_reached[each] }

      from = steps[next].at
      for to in 0..size {
        invariant are_chains(steps, size) and follow_moves(steps, starts, can_move)
        invariant is_tracked(steps, is_reached, next, can_move)
        invariant every each in starts[..done + 1] { is_reached[each] }
        invariant next < steps.size and steps[next].at == from
        invariant every at in 0..to {
          if can_move(from, at) { is_reached[at] }
        }

        if not is_reached[to] and can_move(from, to) {
          is_reached[to] = true
          steps.push(Step { at: to, from: next })
        }
      }

      next += 1
    }
  }

  steps
}

// Moves each item on the chain that ends with `steps[last]` a step along, and the last item back to
// where the chain starts.
pub fn rotate(edit items: [Size?], steps: [Step], last: Size) {
  proved require are_chains(steps, items.size), last < steps.size
  claim is_permutation(items, old items)
  claim every at, item in items {
    item == (old items)[at] or any each in steps {
      each.at == at and item == (old items)[steps[each.from else last].at]
    }
  }

  var step = last
  while steps[step].from is some(before) {
    invariant items[steps[step].at] == (old items)[steps[last].at]
    invariant every earlier in 0..step {
      items[steps[earlier].at] == (old items)[steps[earlier].at]
    }

    invariant every at, item in items {
      at == steps[step].at or item == (old items)[at] or any each in steps {
        each.at == at and item == (old items)[steps[each.from else last].at]
      }
    }

    items.swap(steps[before].at, steps[step].at)
    step = before
  }
}
