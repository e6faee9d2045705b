// The academy's tables: its units, its constants and the equipment that it has.
import unicode
import ./amounts { NonNegative, Positive }

// These are only labels. Nothing is ever converted.
pub data Units { length: Text, diameter: Text, flow: Text, pressure: Text }

// The length and the flow that a friction coefficient is quoted for.
pub data FrictionBasis { length: Positive, flow: Positive }

pub data HoseSize { diameter: Positive, coefficient: NonNegative, section: Positive }

// What a splitter or an appliance loses. It counts when the flow is more than `above`, or at any
// flow if there's no `above`.
pub data ThresholdLoss { pressure: NonNegative, above: Positive? = none }

pub type Outlets = Int where it >= 2

pub data Splitter { name: Text, outlets: Outlets, loss: ThresholdLoss }

pub type Inlets = Int where it >= 1

pub data Appliance { name: Text, inlets: Inlets, loss: ThresholdLoss }

pub data Nozzle { name: Text, flow: Positive, pressure: Positive }

pub data Tables {
  units: Units,
  friction: FrictionBasis,
  pressure_per_height: NonNegative,
  rounding: Positive,
  portion: Positive?,  // Legs share their line's flow in portions of this size.
  hoses: List<HoseSize>,
  splitters: List<Splitter>,
  appliances: List<Appliance>,
  nozzles: List<Nozzle>,
}

pub fn Tables.hose_name(self, diameter: Positive) -> Text {
  "{amounts.show(diameter)} {@units.diameter} hose"
}

// The splitters, appliances and nozzles, which share one set of names.
pub trait Named { name(self) -> Str }

pub Splitter is Named {
  fn name(self) -> Str { @name }
}

pub Appliance is Named {
  fn name(self) -> Str { @name }
}

pub Nozzle is Named {
  fn name(self) -> Str { @name }
}

pub fn find_by_key<T: Named>(entries: [T], key: Str) -> read T? {
  entries.first_where(entry => name_key(entry.name()) == key)
}

pub fn Tables.names(self) -> List<Text> {
  @splitters.map(each => each.name)
    + @appliances.map(each => each.name)
    + @nozzles.map(each => each.name)
}

// Names are the same in upper and lower case. Turkish pairs i with İ and ı with I, so all four
// count as one letter.
pub fn name_key(name: Str) -> Text {
  folded = unicode.nfd(unicode.name_key(name))
  unicode.nfc(folded.replace("ı", "i").replace("i\u{307}", "i"))
}

// A mark is part of the letter before it, as an accent is, or a vowel in Hindi or Thai.
pub fn is_name_char(char: Char) -> Bool {
  unicode.is_letter(char)
    or unicode.category(char) is :nonspacing_mark | :spacing_mark | :enclosing_mark
    or char is '0'..='9' | '_' | '-' | '/' | '.'
}
