// Reads the shorthand's symbols, names and numbers, each of which may have spaces before it.
import scan { Scanner }
import ./amounts { Positive }
import ./tables { is_name_char, name_key }

// Skips any spaces, including Unicode's, which a line pasted from a handout may have.
pub fn next_offset(edit input: Scanner) -> Size {
  _ = input.eat_chars_while(char => char.is_space())
  input.offset()
}

pub fn peek(edit input: Scanner) -> Char? {
  _ = next_offset(edit input)
  input.peek()
}

pub fn eat(edit input: Scanner, symbol: Str) -> Bool {
  _ = next_offset(edit input)
  input.eat(symbol)
}

pub fn eat_keyword(edit input: Scanner, keyword: Str) -> Bool {
  var ahead = input
  if next_name(edit ahead).key != keyword { return false }
  input = ahead
  true
}

// A name as it was typed, with the key that it's looked up by, and the offset where it starts.
pub data Name { typed: Str, key: Text, start: Size }

// The name is empty if something else comes next.
pub fn next_name(edit input: Scanner) -> Name {
  start = next_offset(edit input)
  typed = input.eat_chars_while(is_name_char)
  Name { typed, key: name_key(typed), start }
}

pub fn parse_number(edit input: Scanner, what: Str) -> Positive {
  start = next_offset(edit input)
  digits = input.eat_while(amounts.number_chars)
  if digits.is_empty() { fail input.error("expected {what}") }
  amounts.read_positive(digits, what) catch e { fail input.error_at(start, e.message) }
}

// Without this, the diameter in 100x2-1/2 would be read as 2, and then a fall of 1.
pub fn expect_word_end(input: Scanner) {
  if input.peek() is some(char) and (is_name_char(char) or char == '+') {
    fail input.error("expected a space here: a number has only digits and a point, and no unit")
  }
}
