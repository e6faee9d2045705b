// A count, as in `2 of 150x1.75 fog150`, stands for copies of a line or a leg.

// The most parts that a layout with a count may stand for.
pub const max_parts = 1000

// Every copy has a part, so no count can be higher than that.
pub type Count = Int where 1 <= it <= max_parts

// The parts that some shorthand stands for, before any joining, and whether it has a count.
pub data Tally { parts: Size = 0, has_count: Bool = false }

// Adds a line or a leg, given the tally for one copy and any count before it.
pub fn Tally.add(edit self, one: Tally, count: Count?) {
  @parts += one.parts * (count else 1)
  @has_count = @has_count or one.has_count or count is not none
}

pub fn Tally.is_over_limit(self) -> Bool { @has_count and @parts > max_parts }
