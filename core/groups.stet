// Gathers the new or the dropped lines into groups, and names the largest.
import ./hierarchy { Node }
import ./lines { Kind, kind_of }
import ./wording

// A number of lines, and their change in all.
pub data Tally { count: Int, change: Int }

// The new or the dropped lines of a largest branch that has no continuing line. `path` is the
// deepest that's at or above them all.
pub data Group { path: List<Text>, count: Int, change: Int }

// All the new lines, or all the dropped ones.
pub type Side {
  pub readonly count: Int,
  pub readonly change: Int,
  // The named groups. The largest come first, whether they're up or down.
  pub readonly groups: List<Group>,
  // Covers the lines that are in no named group.
  pub readonly rest: Tally,
}

pub Side is Equal

// Such as "online +800 in 2 lines".
pub Group is Shown {
  fn text(self) -> Text {
    "{wording.place(@path)} {wording.change_in_lines(@change, @count)}"
  }
}

// Returns the lines of one kind, with up to `max_groups` of their groups named.
pub fn side_of(root: Node, kind: Kind, max_groups: Size) -> Side {
  var candidates = gather(root, kind, Frozen.of(Trail.top)).candidates

  // They're in order of path, and the sort keeps ties that way.
  candidates.sort_by_int(each => -each.tally.change.abs())
  named = min(max_groups, candidates.size)
  groups = candidates[..named].map(each => {
    Group { path: path_of(each.trail), count: each.tally.count, change: each.tally.change }
  })

  Tally { count, change } = tally_of(candidates)
  Side { count, change, groups, rest: tally_of(candidates[named..]) }
}

// A path that shares its ancestors with others. Most groups are never named, and copying a long
// path for each of them could take as long as the search.
type Trail = top | below(Frozen<Trail>, Text)

fn path_of(trail: Trail) -> List<Text> {
  :below(parent, name) = trail else return []
  var path = path_of(parent.value)
  path.push(name)
  path
}

// A group that may be named.
data Candidate { trail: Frozen<Trail>, tally: Tally }

fn tally_of(candidates: [Candidate]) -> Tally {
  Tally {
    count: candidates.sum(each => each.tally.count),
    change: candidates.sum(each => each.tally.change),
  }
}

// The groups in one subtree, in order of path. Without a continuing line, it has at most one.
data Gathered { candidates: List<Candidate>, has_continuing: Bool }

fn gather(node: Node, kind: Kind, trail: Frozen<Trail>) -> Gathered {
  own = kind_of(node.before, node.after)
  var candidates = List<Candidate>(), has_continuing = own == :continuing
  if own == kind {
    tally = Tally { count: 1, change: node.after - node.before }
    candidates.push(Candidate { trail, tally })
  }

  for child in node.children {
    below = gather(child, kind, Frozen.of(Trail.below(trail, child.name)))
    has_continuing = has_continuing or below.has_continuing
    candidates.append(below.candidates)
  }

  // If just one child has such lines, its group keeps the deeper path.
  if not has_continuing and candidates.size > 1 {
    candidates = [Candidate { trail, tally: tally_of(candidates) }]
  }

  Gathered { candidates, has_continuing }
}
