import ./layout { Hose }
import ./tables { HoseSize }

// A leg of one hose, whose coefficient times its length is `coefficient`.
fn leg(coefficient: NonNegative, length: Positive = 1) -> Leg {
  size = HoseSize { diameter: 1, coefficient, section: length }
  [Hose.of(size, length) else panic("that's one section")]
}

fn shared(coefficients: [NonNegative], flow: Positive, portion: Positive) -> List<NonNegative> {
  shares(coefficients.map(coefficient => leg(coefficient)), flow, portion)
}

test "the leg with less friction takes more" {
  expect shared([0.8, 2], 310, 0.1) == [189.9, 120.1]
  expect shares([leg(2, 200), leg(0.8, 100) + leg(2, 100)], 265, 10) == [120, 145]
}

test "a tie goes to the first leg" {
  expect shared([2, 2, 2], 250, 0.1) == [83.4, 83.3, 83.3]
  expect shared([4, 1], 2, 1) == [1, 1]
  expect shared([1, 4], 2, 1) == [2, 0]
  expect shared([2, 2], 25, 10) == [15, 10]
}

test "a share may be 0" {
  expect shared([2, 1], 5, 10) == [0, 5]
  expect shared([1, 0, 0], 25, 10) == [0, 25, 0]
}

test "there may be as many portions as a flow can have" {
  most: Positive = 9_223_372_036.854775807
  expect shared([1, 1], most, 0.000000001) == [4_611_686_018.427387904, 4_611_686_018.427387903]
  expect shared([0, 0, 0], most, 0.000000001) == [most, 0, 0]
  expect shares([leg(9e9, 4e9), leg(9e9, 1e9)], 9e9, 0.000000001) == [3e9, 6e9]
}

// Small figures tie often.
type Few = Int where 0 <= it <= 9
type Several = List<Few> where 1 <= it.size <= 5
type Flow = Int where 1 <= it <= 200

test "the shares are those of dealing one portion at a time" (weights: Several, flow: Flow) {
  portion = each(1, 2, 7, 50)
  var dealt = List.filled(weights.size, 0), left: Int = flow
  while left > 0 {
    next = min(left, portion)
    losses = List.filled_by(weights.size, i => weights[i] * (dealt[i] + next).pow(2))
    dealt[losses.find_min_by(each => each) else panic("there's a leg")] += next
    left -= next
  }

  legs = weights.map(weight => leg(Amount.units(weight), 0.000000001))
  expect shares(legs, Amount.units(flow), Amount.units(portion)).map(share => share.units) == dealt
}
