// A count, as in `2 of 150x1.75 fog150`, stands for copies of a line or a leg.
import scan { ParseError, Scanner }
import ./amounts
import ./scanning { eat_keyword, next_offset }

// The most parts that a layout with a count may stand for.
pub const max_parts = 1000

// Every copy has a part, so no count can be higher than that.
pub type Count = Int where 1 <= it <= max_parts

// The parts that some shorthand stands for, before any joining, and whether it has a count.
pub data Tally { parts: Size = 0, has_count: Bool = false }

// Adds a line or a leg, given the tally for one copy and any count before it.
fn Tally.add(edit self, one: Tally, count: Count?) {
  @parts += one.parts * (count else 1)
  @has_count = @has_count or one.has_count or count is not none
}

pub fn Tally.is_over_limit(self) -> Bool { @has_count and @parts > max_parts }

// Reads a line or a leg, with any count before it, and returns the copies that it stands for.
// `parse_item` reads one copy, and adds its parts to the empty tally that it's given.
pub inline fn parse_copies<T: Copy, E>(
  edit input: Scanner,
  edit tally: Tally,
  parse_item: fn(edit Scanner, edit Tally) -> T fails E,
) -> List<T> {
  start = next_offset(edit input)
  count = parse_count(edit input)
  var one = Tally {}
  item = parse_item(edit input, edit one)

  // Nested counts multiply, so the limit is checked before any copy is made.
  tally.add(one, count)
  if tally.is_over_limit() { fail too_many_parts(input, start) }
  if count is some(copies) { List.filled(copies, item) } else { [item] }
}

// Returns none, and consumes only spaces, if what comes next isn't a number and "of".
fn parse_count(edit input: Scanner) -> Count? {
  start = next_offset(edit input)
  digits = try eat_count(edit input)
  if digits.has('.') or digits.bytes.all(digit => digit == '0') {
    fail input.error_at(start, "a count must be a whole number from 1, in digits alone")
  }

  if digits.parse_digits(10) is some(number) and Count.of(number) is some(count) { return count }
  fail too_many_parts(input, start)
}

pub fn expect_no_count(input: Scanner) {
  var ahead = input
  if eat_count(edit ahead) is not none {
    fail input.error("a count can only be at the start of a line or a leg, and only once")
  }
}

// Consumes a number, a space and "of", if they come next, and returns the number as it's written.
fn eat_count(edit input: Scanner) -> Text? {
  var ahead = input
  digits = ahead.eat_while(amounts.number_chars)
  has_space = ahead.peek() is some(char) and char.is_space()
  if digits.is_empty() or not has_space or not eat_keyword(edit ahead, "of") { return none }
  input = ahead
  digits
}

fn too_many_parts(input: Scanner, start: Size) -> ParseError {
  limit = max_parts.with_commas()
  input.error_at(start, "too many parts: a layout with a count may stand for at most {limit}")
}

// Whether a call leaves the tally with a count, if it had one or the call read one. Otherwise a
// layout could slip past the limit. A caller knows the reader's functions by their claims, so each
// one that can reach a count claims this, and the fact is passed up from there to the whole layout.
pub spec fn misses_no_count(before: Tally, after: Tally) -> Bool {
  if before.has_count or parse_count returned some(_) { after.has_count } else { true }
}
