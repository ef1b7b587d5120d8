// Gathers the new or the dropped lines into groups, and names the largest.
import ./hierarchy {
  Leaf, Node, are_valid, has_leaf_under, is_tree_of, is_under, leaves_at, leaves_met, leaves_under,
  leaves_up_to,
}
import ./lines { Kind, kind_of, of_kind }
import ./totals { Amount }
import ./wording

part groups_proofs

// A number of lines, and their change in all.
pub data Tally { count: Int, change: Int }

// The new or the dropped lines of a largest branch that has no continuing line. `path` is the
// deepest that's at or above them all.
pub data Group { path: List<Text>, count: Int, change: Int }

// All the new lines, or all the dropped ones.
pub type Side {
  pub readonly count: Int,
  pub readonly change: Int,
  // The named groups. The largest come first, whether they're up or down.
  pub readonly groups: List<Group>,
  // Covers the lines that are in no named group.
  pub readonly rest: Tally,
}

pub Side is Equal

// Such as "online +800 in 2 lines".
pub Group is Shown {
  fn text(self) -> Text { wording.group(@path, Amount(@change), @count) }
}

// Returns the lines of one kind, with up to `max_groups` of their groups named.
pub fn side_of(root: Node, kind: Kind, max_groups: Size, leaves: ProofOnly<List<Leaf>>) -> Side {
  proved require are_valid(leaves) and is_tree_of(root, [], leaves) and kind is :new | :dropped
  claim is_true_side(result, leaves, kind, max_groups)

  var candidates = gather(root, kind, Frozen.of(Trail.top), leaves).candidates
  proof met_lines_are_under(root, [], kind, leaves)
  proof filter_all(of_kind(leaves, kind), line => is_under(line.path, []))
  spec unsorted = candidates

  // They're in order of path, and the sort keeps ties that way.
  candidates.sort_by_int(each => -each.tally.change.abs())
  named = min(max_groups, candidates.size)
  groups = candidates[..named].map(each => {
    Group { path: path_of(each.trail), count: each.tally.count, change: each.tally.change }
  })

  proof order_is_ignored(unsorted, candidates, kind, leaves)
  proof rest_is_unnamed(candidates, groups, kind, leaves)
  Tally { count, change } = tally_of(candidates)
  Side { count, change, groups, rest: tally_of(candidates[named..]) }
}

// A path that shares its ancestors with others. Most groups are never named, and copying a long
// path for each of them could take as long as the search.
type Trail = top | below(Frozen<Trail>, Text)

fn path_of(trail: Trail) -> List<Text> {
  claim result == names_on(trail)

  :below(parent, name) = trail else return []
  var path = path_of(parent.value)
  path.push(name)
  path
}

// A group that may be named.
data Candidate { trail: Frozen<Trail>, tally: Tally }

fn tally_of(candidates: [Candidate]) -> Tally {
  Tally {
    count: candidates.sum(each => each.tally.count),
    change: candidates.sum(each => each.tally.change),
  }
}

// The groups in one subtree, in order of path. Without a continuing line, it has at most one.
data Gathered { candidates: List<Candidate>, has_continuing: Bool }

fn gather(node: Node, kind: Kind, trail: Frozen<Trail>, leaves: ProofOnly<List<Leaf>>) -> Gathered {
  spec path = names_on(trail.value)
  proved require is_visit(node, path, kind, leaves)
  claim result.has_continuing == has_leaf_under(of_kind(leaves, :continuing), path)
  claim are_groups(result.candidates, kind, leaves)
  claim every each in result.candidates { is_under(place_of(each), path) }
  claim add_up_to(result.candidates, of_kind(leaves_met(leaves, node, path), kind))

  proof own_line_is_a_group(node, path, kind, leaves)
  own = kind_of(node.before, node.after)
  var candidates = List<Candidate>(), has_continuing = own == :continuing
  if own == kind {
    tally = Tally { count: 1, change: node.after - node.before }
    candidates.push(Candidate { trail, tally })
  }

  for i, child in node.children {
    invariant has_continuing
      == (own == :continuing or any j in 0..i {
        has_leaf_under(of_kind(leaves, :continuing), path + [node.children[j].name])
      })

    invariant are_groups(candidates, kind, leaves)
    invariant every each in candidates { is_under(place_of(each), path) }
    invariant own == kind or are_from_children(candidates, node, path, i)
    invariant add_up_to(candidates, of_kind(leaves_up_to(leaves, node, path, i), kind))

    proof child_is_next(node, path, kind, leaves, i)
    below = gather(child, kind, Frozen.of(Trail.below(trail, child.name)), leaves)
    proof later_groups_follow(candidates, below.candidates, node, path, kind, leaves, i)
    has_continuing = has_continuing or below.has_continuing
    candidates.append(below.candidates)
  }

  proof met_lines_are_under(node, path, kind, leaves)
  proof continuing_is_found(node, path, kind, leaves)

  // If just one child has such lines, its group keeps the deeper path.
  if not has_continuing and candidates.size > 1 {
    candidates = [Candidate { trail, tally: tally_of(candidates) }]
  }

  Gathered { candidates, has_continuing }
}

// Whether a side counts each of the leaves of this kind once, in a named group or among the rest.
pub spec fn is_true_side(side: Side, leaves: [Leaf], kind: Kind, max_groups: Int) -> Bool {
  all = of_kind(leaves, kind)
  is_tally_of(side.count, side.change, all)
    and is_tally_of(side.rest.count, side.rest.change, unnamed(all, side.groups))
    and (every group in side.groups {
      is_group(group.path, group.count, group.change, kind, leaves)
    })
    and (every i, a in side.groups {
      every j, b in side.groups { i == j or not is_under(a.path, b.path) }
    })
    and side.groups.size <= max_groups
    and (side.groups.size == max_groups or side.rest.count == 0)
}

// Whether a path has this many lines of the kind at or below it, and no continuing line.
spec fn is_group(path: [Text], count: Int, change: Int, kind: Kind, leaves: [Leaf]) -> Bool {
  count > 0
    and is_tally_of(count, change, leaves_under(of_kind(leaves, kind), path))
    and not has_leaf_under(of_kind(leaves, :continuing), path)
}

pub spec fn is_tally_of(count: Int, change: Int, leaves: [Leaf]) -> Bool {
  count == leaves.size and change == leaves.sum(leaf => leaf.after - leaf.before)
}

// The leaves that are in none of these groups.
pub spec fn unnamed(leaves: [Leaf], groups: [Group]) -> [Leaf] {
  leaves.filter(leaf => not groups.any(group => is_under(leaf.path, group.path)))
}
