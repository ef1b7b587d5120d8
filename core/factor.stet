// The growth factors that statements give.

// What a figure is multiplied by: 1.1 is up a tenth, and 0.5 is down by half.
pub type Factor = Decimal(4)

// The factor of a leaf that no statement covers.
pub const unchanged: Factor = 1
