// Chains of moves, in which what's at each position displaces what's at the next.

// A position that a chain reaches. `from` is the index of the link before, unless it starts here.
pub data Link { at: Size, from: Size? }

pub spec fn reaches(links: [Link], at: Int) -> Bool {
  any link in links { link.at == at }
}

// Each link is at a position of its own, and comes after the one that it's from.
pub spec fn are_chains(links: [Link], size: Int) -> Bool {
  links.all_distinct(link => link.at) and every index, link in links {
    link.at < size and if link.from is some(before) { before < index }
  }
}

spec fn follow_moves(links: [Link], starts: [Size], can_move: fn(Size, Size) -> Bool) -> Bool {
  every link in links {
    if link.from is some(before) {
      before < links.size and can_move(links[before].at, link.at)
    } else {
      starts.has(link.at)
    }
  }
}

// `is_reached` marks the links' positions, and every move from the first `explored` has been tried.
spec fn is_tracked(
  links: [Link],
  is_reached: [Bool],
  explored: Int,
  can_move: fn(Size, Size) -> Bool,
) -> Bool {
  (every at, is_marked in is_reached { is_marked == reaches(links, at) })
    and explored <= links.size
    and every index in 0..explored {
      every to in 0..is_reached.size {
        if can_move(links[index].at, to) { is_reached[to] }
      }
    }
}

// Returns a link for each position in `0..size` that a chain from `starts` can reach. Its chain is
// from the first start that has one.
pub fn explore(size: Size, starts: [Size], can_move: fn(Size, Size) -> Bool) -> List<Link> {
  proved require every start in starts { start < size }
  claim are_chains(result, size) and follow_moves(result, starts, can_move)

  // Nothing that can be reached is left out.
  claim every start in starts { reaches(result, start) }
  claim every link in result {
    every to in 0..size {
      if can_move(link.at, to) { reaches(result, to) }
    }
  }

  var links = List<Link>(), is_reached = List.filled(size, false), next = 0
  for done, start in starts {
    invariant are_chains(links, size) and follow_moves(links, starts, can_move)
    invariant is_tracked(links, is_reached, next, can_move) and next == links.size
    invariant every each in starts[..done] { is_reached[each] }

    if is_reached[start] { continue }
    is_reached[start] = true
    links.push(Link { at: start, from: none })
    while next < links.size {
      invariant are_chains(links, size) and follow_moves(links, starts, can_move)
      invariant is_tracked(links, is_reached, next, can_move)
      invariant every each in starts[..done + 1] { is_reached[each] }

      from = links[next].at
      for to in 0..size {
        invariant are_chains(links, size) and follow_moves(links, starts, can_move)
        invariant is_tracked(links, is_reached, next, can_move)
        invariant every each in starts[..done + 1] { is_reached[each] }
        invariant next < links.size and links[next].at == from
        invariant every at in 0..to {
          if can_move(from, at) { is_reached[at] }
        }

        if not is_reached[to] and can_move(from, to) {
          is_reached[to] = true
          links.push(Link { at: to, from: next })
        }
      }

      next += 1
    }
  }

  links
}

// Moves each item on the chain that ends with `links[last]` one link along, and the last item back
// to where the chain starts.
pub fn rotate(edit items: [Size?], links: [Link], last: Size) {
  proved require are_chains(links, items.size), last < links.size
  claim is_permutation(items, old items)
  claim every at, item in items {
    item == (old items)[at] or any each in links {
      each.at == at and item == (old items)[links[each.from else last].at]
    }
  }

  var current = last
  while links[current].from is some(before) {
    invariant items[links[current].at] == (old items)[links[last].at]
    invariant every earlier in 0..current {
      items[links[earlier].at] == (old items)[links[earlier].at]
    }

    invariant every at, item in items {
      at == links[current].at or item == (old items)[at] or any each in links {
        each.at == at and item == (old items)[links[each.from else last].at]
      }
    }

    items.swap(links[before].at, links[current].at)
    current = before
  }
}
