// Why two bridges with the same continuing lines make the same search: those have only one tree.
part of branches

internal proof fn searches_agree(
  a: [Leaf],
  b: [Leaf],
  size: Size,
  factors: [Factor],
  max_groups: Size,
) {
  require lines.of_kind(a, :continuing) == lines.of_kind(b, :continuing)
  claim if Bridges.new(a, size, factors, max_groups) returns first
      and Bridges.new(b, size, factors, max_groups) returns second {
    identical(first.like_for_like, second.like_for_like)
  }

  if Bridges.new(a, size, factors, max_groups) returns first
      and Bridges.new(b, size, factors, max_groups) returns second {
    hierarchy.tree_is_unique(
      first.like_for_like.solved.root,
      second.like_for_like.solved.root,
      [],
      lines.of_kind(a, :continuing),
    )
  }
}
