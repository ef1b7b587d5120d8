// What a summary is, and how its error is measured.
import ./hierarchy { Node }

// What a figure is multiplied by: 1.1 is up a tenth, and 0.5 is down by half.
pub type Factor = Decimal(4)

// The factor of a leaf that no statement covers.
pub const unchanged: Factor = 1

// A summary in the shape of the tree, with a Plan for each Node. Those that have a factor are its
// statements.
pub data Plan { factor: Factor?, children: List<Plan> }

// Returns how far a node's own figure ended up above what the factor predicts. It's counted in
// ten-thousandths, like a factor, so nothing is rounded.
pub fn miss(node: Node, factor: Factor) -> i128 {
  i128(node.after) * 10_000 - i128(node.before) * factor.units
}
