// A count, as in `2 of 150x1.75 fog150`, stands for copies of a line or a leg.

// The most parts that a layout with a count may stand for.
pub const max_parts = 1000

// Every copy has a part, so no count can be higher than that.
pub type Count = Int where 1 <= it <= max_parts
