import ./hierarchy { Leaf, build }
import /tests/helpers { leaf }

fn outline(leaves: [Leaf], kind: Kind) -> List<Text> {
  side_of(build(leaves), kind, 9, proof_only(leaves)).groups
    .map(group => "{group.path.join(" ")}: {group.count}")
}

test "a continuing line splits every branch above it, however deep it is" {
  leaves = [leaf("a b c old", 1, 1), leaf("a b c x", 0, 1), leaf("a b y", 0, 1), leaf("a z", 0, 1)]
  expect outline(leaves, :new) == ["a b c x: 1", "a b y: 1", "a z: 1"]
  expect outline(leaves[1..], :new) == ["a: 3"]
}

test "lines of another kind neither split a group nor widen its path" {
  leaves = [leaf("a b x", 0, 1), leaf("a b y", 0, 0), leaf("a b z", 0, 1), leaf("a c", 1, 0)]
  expect outline(leaves, :new) == ["a b: 2"] and outline(leaves, :dropped) == ["a c: 1"]
}

test "a line that's the whole hierarchy is a group with an empty path" {
  expect outline([leaf("", 0, 4)], :new) == [": 1"]
  expect outline([leaf("", 0, 4)], :dropped).is_empty()
}
