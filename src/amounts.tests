test "a number is read exactly, and shown in its shortest form" {
  expect show(read("002.500", "it")) == "2.5"
  expect show(read(".5", "it")) == "0.5"
  expect show(read("100", "it")) == "100"
  expect show(read("0", "it")) == "0"
  expect show(read("0.000000001", "it")) == "0.000000001"
}

test "zeros are added to match a pattern, but no digit is dropped" {
  expect show_like(100, 0.1) == "100.0"
  expect show_like(-0.5, 0.05) == "-0.50"
  expect show_like(3.45, 0.1) == "3.45"
  expect show_like(700, 5) == "700"
}

test "what's shown reads back" (amount: NonNegative) { expect read(show(amount), "it") == amount }

test "only digits and a point make a number" {
  text = each("", ".", "1.2.3", "-5", "+5", "1e3", "1,000", "1/2", "five")
  expect read(text, "the flow") fails BadNumber {
    message: "the flow must be a number such as 150 or 1.75, not '{text}'",
  }
}

test "a number that doesn't fit is refused, and not rounded" {
  expect read(each("9300000000", "0.0000000001"), "the flow") fails BadNumber {
    message: "the flow is too large, or has over 9 decimal places",
  }

  expect read_positive("0.0", "the flow") fails BadNumber {
    message: "the flow must be more than 0",
  }

  expect add(9_000_000_000, 9_000_000_000) fails TooLarge {}
  expect subtract(9_000_000_000, -9_000_000_000) fails TooLarge {}
}

fn quotient(numerator: Amount, denominator: Int, step: Positive) -> Amount {
  round_quotient(big.Integer.from_int(numerator.units), big.Integer.from_int(denominator), step)
}

test "a quotient goes to the nearest step, and a half goes up" {
  expect quotient(1, 3, 0.1) == 0.3
  expect quotient(1, 4, 0.1) == 0.3
  expect quotient(0.999999999, 4, 0.1) == 0.2
  expect quotient(25, 2, 5) == 15
  expect quotient(9_000_000_000, 1, 6_000_000_000) fails TooLarge {}
}
