// The quantity that both sides count in.

// A cost, a size or a running total, in whatever unit the user has chosen.
pub type Amount = Int where it >= 0

// Running totals never wrap, so this is the most that one pair can carry in its life.
pub const max_total: Amount = Int.max_value()
