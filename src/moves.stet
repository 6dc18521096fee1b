// Chains of moves, in which what's at each position displaces what's at the next.

// A position that a chain reaches. `from` is the index of the step before, unless it starts here.
pub data Step { at: Size, from: Size? }

// Returns a step for each position in `0..size` that a chain from `starts` can reach. Its chain is
// from the first start that has one.
pub fn explore(size: Size, starts: [Size], can_move: fn(Size, Size) -> Bool) -> List<Step> {
  var steps = List<Step>(), is_reached = List.filled(size, false), next = 0
  for start in starts {
    if is_reached[start] { continue }
    is_reached[start] = true
    steps.push(Step { at: start, from: none })
    while next < steps.size {
      from = steps[next].at
      for to in 0..size {
        if not is_reached[to] and can_move(from, to) {
          is_reached[to] = true
          steps.push(Step { at: to, from: next })
        }
      }

      next += 1
    }
  }

  steps
}

// Moves each item on the chain that ends with `steps[last]` a step along, and the last item back to
// where the chain starts.
pub fn rotate(edit items: [Size?], steps: [Step], last: Size) {
  var step = last
  while steps[step].from is some(before) {
    items.swap(steps[before].at, steps[step].at)
    step = before
  }
}
