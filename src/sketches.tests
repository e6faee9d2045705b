// Generated layouts, with no legs or appliances, for the model in answer.tests, which says what it
// adds to model.tests. Their figures are copied from tables/us.txt as whole numbers, so that the
// model shares nothing with the program.

pub table HoseKind | diameter: Str | coefficient_hundredths: Int | section: Int {
  attack           | "1.75"        | 1550                        | 50
  leader           | "2.5"         | 200                         | 50
  supply           | "5"           | 8                           | 100
}

pub table NozzleKind | word: Str | flow: Int | pressure: Int {
  small_fog          | "fog125"  | 125       | 100
  large_fog          | "fog250"  | 250       | 100
  tip                | "tip7/8"  | 160       | 50
}

pub type Sections = Int where 1 <= it <= 6
pub type Height = Int where 1 <= it <= 300

pub type Piece = hose(HoseKind, sections: Sections) | up(Height) | down(Height)

// A layout of one line from the pump.
pub type Sketch =
  | nozzle(NozzleKind)
  | then(Piece, Sketch)
  | wye(Sketch, Sketch)
  | thief(Sketch, Sketch, Sketch)

pub fn Sketch.shorthand(self) -> Text {
  match self {
    :nozzle(kind) => "{kind.word}"
    :then(:hose(kind, sections), rest) =>
      "{sections * kind.section}x{kind.diameter} {rest.shorthand()}"
    :then(:up(height), rest) => "+{height} {rest.shorthand()}"
    :then(:down(height), rest) => "-{height} {rest.shorthand()}"
    :wye(a, b) => "wye({a.shorthand()},{b.shorthand()})"
    :thief(a, b, c) => "thief({a.shorthand()},{b.shorthand()},{c.shorthand()})"
  }
}
