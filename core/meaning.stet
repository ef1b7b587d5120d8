// What a summary means, in terms of the caller's own leaves and paths. The package's promises are
// written in these terms, so they don't depend on the tree or on the search.
import ./factor { Factor, unchanged }
import ./hierarchy { Leaf, is_under }

// A statement, without its place among the others.
pub spec data Pick { path: List<Text>, factor: Factor }

pub spec fn pick_at(picks: [Pick], path: [Text]) -> Pick? {
  picks.first_where(pick => pick.path == path)
}

// The nearest statement at or above `path`.
pub spec fn nearest_pick(picks: [Pick], path: [Text]) -> Pick? {
  decreases path.size
  claim if result is some(found) { picks.has(found) and is_under(path, found.path) }
  claim every pick in picks {
    if is_under(path, pick.path) { result is some(found) and pick.path.size <= found.path.size }
  }

  if pick_at(picks, path) is some(pick) { return pick }
  if path.is_empty() { none } else { nearest_pick(picks, path[..path.size - 1]) }
}

pub spec fn factor_of(picks: [Pick], path: [Text]) -> Factor {
  if nearest_pick(picks, path) is some(pick) { pick.factor } else { unchanged }
}

// How far a leaf ended up above what these statements predict, in ten-thousandths.
pub spec fn miss_of(picks: [Pick], leaf: Leaf) -> Int {
  leaf.after * 10_000 - leaf.before * factor_of(picks, leaf.path).units
}

pub spec fn total_error(picks: [Pick], leaves: [Leaf]) -> Int {
  leaves.sum(leaf => miss_of(picks, leaf).abs())
}

pub spec fn are_allowed(picks: [Pick], factors: [Factor], size: Int) -> Bool {
  picks.size <= size and every pick in picks { factors.has(pick.factor) }
}

// Any other statements. Unlike a bare List, a spec type has no limit on its size.
pub spec data Rival { picks: List<Pick> }

// Whether these statements are allowed, no others that are allowed fit better, and fewer fit worse.
// A rival may name any paths at all.
pub spec fn are_best(picks: [Pick], leaves: [Leaf], factors: [Factor], size: Int) -> Bool {
  are_allowed(picks, factors, size) and every rival: Rival {
    if are_allowed(rival.picks, factors, size) { beats(picks, rival.picks, leaves) }
  }
}

pub spec fn beats(picks: [Pick], rival: [Pick], leaves: [Leaf]) -> Bool {
  error = total_error(picks, leaves)
  rival_error = total_error(rival, leaves)
  if rival.size < picks.size { error < rival_error } else { error <= rival_error }
}

// The leaves whose nearest statement is `leader`, or that have none.
pub spec fn followers(leaves: [Leaf], picks: [Pick], leader: Pick?) -> [Leaf] {
  leaves.filter(leaf => nearest_pick(picks, leaf.path) == leader)
}

// A miss, in ten-thousandths.
pub spec data Gap { path: List<Text>, units: Int }

// The misses of the leaves that these statements don't get exactly right.
pub spec fn gaps_of(picks: [Pick], leaves: [Leaf]) -> [Gap] {
  leaves
    .filter(leaf => miss_of(picks, leaf) != 0)
    .map(leaf => Gap { path: leaf.path, units: miss_of(picks, leaf) })
}
