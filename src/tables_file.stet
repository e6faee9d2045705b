// Reads the academy's tables from text, which has one entry on each line.
import unicode
import ./amounts { BadNumber, NonNegative, Positive, read, read_positive }
import ./tables {
  Appliance, FrictionBasis, HoseSize, Nozzle, Splitter, Tables, ThresholdLoss, Units,
}

pub data BadTables { message: Text }

data BadEntry { message: Text }

table Entry | form: Str {
  units     | "units length UNIT diameter UNIT flow UNIT pressure UNIT"
  friction  | "friction length LENGTH flow FLOW"
  height    | "height PRESSURE"
  round     | "round STEP"
  share     | "share FLOW"
  hose      | "hose DIAMETER coefficient NUMBER section LENGTH"
  splitter  | "splitter NAME outlets COUNT loss PRESSURE [above FLOW]"
  appliance | "appliance NAME inlets COUNT loss PRESSURE [above FLOW]"
  nozzle    | "nozzle NAME flow FLOW pressure PRESSURE"
}

// What an entry defines. A name is held as its key, which is the same in either case.
type Subject = setting(Entry) | hose(diameter: Positive) | name(Text)

// The entries that have been read so far.
type Draft {
  units: Units? = none,
  friction: FrictionBasis? = none,
  pressure_per_height: NonNegative? = none,
  rounding: Positive? = none,
  portion: Positive? = none,
  hoses: List<HoseSize> = [],
  splitters: List<Splitter> = [],
  appliances: List<Appliance> = [],
  nozzles: List<Nozzle> = [],
  defined: Set<Subject> = Set(),
}
  // Every row has been through `define`, which is why none is there twice.
  claim every size in @hoses { @defined.has(:hose(size.diameter)) }
  claim every splitter in @splitters { @defined.has(:name(tables.name_key(splitter.name))) }
  claim every appliance in @appliances { @defined.has(:name(tables.name_key(appliance.name))) }
  claim every nozzle in @nozzles { @defined.has(:name(tables.name_key(nozzle.name))) }
  claim every diameter: Positive { @hoses.count(size => size.diameter == diameter) <= 1 }
  claim every key: Text {
    entries_with_key(key, @splitters, @appliances, @nozzles) <= 1
  }

// How many entries a layout could mean by a name that has this key.
spec fn entries_with_key(
  key: Text,
  splitters: [Splitter],
  appliances: [Appliance],
  nozzles: [Nozzle],
) -> Int {
  splitters.count(each => tables.name_key(each.name) == key)
    + appliances.count(each => tables.name_key(each.name) == key)
    + nozzles.count(each => tables.name_key(each.name) == key)
}

pub fn parse(text: Str) -> Tables {
  // No diameter or name has two entries, however it's spelled. So no entry hides another, and no
  // equipment is listed twice.
  claim if succeeds {
    every diameter: Positive { result.hoses.count(size => size.diameter == diameter) <= 1 }
  }

  claim if succeeds {
    every key: Text {
      entries_with_key(key, result.splitters, result.appliances, result.nozzles) <= 1
    }
  }

  // If a layout can have legs, there's a portion to share their flow in.
  claim if succeeds and result.portion is none {
    every appliance in result.appliances { appliance.inlets == 1 }
  }

  var draft = Draft {}
  for index, line in text.trim_prefix("\u{feff}").lines() {
    (content, _) = line.cut('#')
    words = unicode.words(content)
    if words.is_empty() { continue }
    draft.add(words) catch e {
      message = match e {
        BadEntry(entry) => entry.message
        BadNumber(number) => number.message
      }

      fail BadTables { message: "line {index + 1}: {message}" }
    }
  }

  draft.finish()
}

fn Draft.add(edit self, words: [Str]) {
  if words.any(word => word.char_list().any(char => char.is_unsafe_to_print())) {
    fail BadEntry { message: "it has a control character" }
  }

  match words {
    ["units", "length", length, "diameter", diameter, "flow", flow, "pressure", pressure] => {
      @define(:setting(:units))
      @units = Units { length, diameter, flow, pressure }
    }
    ["friction", "length", length, "flow", flow] => {
      @define(:setting(:friction))
      @friction = FrictionBasis {
        length: read_positive(length, "the length"),
        flow: read_positive(flow, "the flow"),
      }
    }
    ["height", pressure] => {
      @define(:setting(:height))
      @pressure_per_height = read(pressure, "the pressure")
    }
    ["round", step] => {
      @define(:setting(:round))
      @rounding = read_positive(step, "the step")
    }
    ["share", portion] => {
      @define(:setting(:share))
      @portion = read_positive(portion, "the portion")
    }
    ["hose", diameter, "coefficient", coefficient, "section", section] =>
      @add_hose(diameter, coefficient, section)
    ["splitter", name, "outlets", outlets, "loss", loss]
        | ["splitter", name, "outlets", outlets, "loss", loss, "above", _] => {
      @define_name(name)
      @splitters.push(Splitter {
        name,
        outlets: read_whole(outlets, "the outlets", least: 2),
        loss: read_loss(loss, words),
      })
    }
    ["appliance", name, "inlets", inlets, "loss", loss]
        | ["appliance", name, "inlets", inlets, "loss", loss, "above", _] => {
      @define_name(name)
      @appliances.push(Appliance {
        name,
        inlets: read_whole(inlets, "the inlets", least: 1),
        loss: read_loss(loss, words),
      })
    }
    ["nozzle", name, "flow", flow, "pressure", pressure] => @add_nozzle(name, flow, pressure)
    else => fail BadEntry { message: expected_form(words[0]) }
  }
}

fn expected_form(keyword: Str) -> Text {
  if Entry.from_name(keyword) is some(entry) { return "expected: {entry.form}" }
  "'{keyword}' isn't one of {Entry.all.map(entry => entry.name).join(", ")}"
}

fn Draft.add_hose(edit self, diameter: Str, coefficient: Str, section: Str) {
  size = HoseSize {
    diameter: read_positive(diameter, "the diameter"),
    coefficient: read(coefficient, "the coefficient"),
    section: read_positive(section, "the section"),
  }

  @define(:hose(size.diameter))
  @hoses.push(size)
}

fn Draft.add_nozzle(edit self, name: Str, flow: Str, pressure: Str) {
  @define_name(name)
  @nozzles.push(Nozzle {
    name,
    flow: read_positive(flow, "the flow"),
    pressure: read_positive(pressure, "the pressure"),
  })
}

fn read_whole(text: Str, what: Str, least: Int) -> Int {
  if text.to_int() is some(number) and number >= least { return number }
  fail BadEntry { message: "{what} must be a whole number, {least} or more" }
}

// Reads the loss, with any threshold that the entry's words end in.
fn read_loss(loss: Str, words: [Str]) -> ThresholdLoss {
  pressure = read(loss, "the loss")
  [.., "above", flow] = words else return ThresholdLoss { pressure, above: none }

  // Every flow is more than 0, so "above 0" is no threshold either.
  ThresholdLoss { pressure, above: Positive.of(read(flow, "the flow")) }
}

// A second entry would silently override the first, or be ignored.
fn Draft.define(edit self, subject: Subject) {
  if @defined.has(subject) {
    fail BadEntry { message: "{describe(subject)} is given twice" }
  }

  @defined.add(subject)
}

fn describe(subject: Subject) -> Text {
  match subject {
    :setting(entry) => "'{entry.name}'"
    :hose(diameter) => "hose {amounts.show(diameter)}"
    :name(key) => "the name '{key}'"
  }
}

// Splitters, appliances and nozzles share their names, and a layout has to be able to spell each.
fn Draft.define_name(edit self, name: Str) {
  claim if succeeds {
    entries_with_key(tables.name_key(name), @splitters, @appliances, @nozzles) == 0
  }

  claim if succeeds { @defined.has(:name(tables.name_key(name))) }

  chars = name.char_list()
  if not unicode.is_letter(chars[0]) or not chars.all(tables.is_name_char) {
    fail BadEntry { message: "a name is a letter, and then letters, digits or any of _ - / ." }
  }

  key = tables.name_key(name)
  if key is "up" | "down" {
    fail BadEntry { message: "'{name}' already means a height change" }
  }

  @define(:name(key))
}

fn Draft.finish(self) -> Tables {
  needs_portion = @appliances.any(appliance => appliance.inlets > 1)
  Tables {
    units: @units else fail missing(:units),
    friction: @friction else fail missing(:friction),
    pressure_per_height: @pressure_per_height else fail missing(:height),
    rounding: @rounding else fail missing(:round),
    portion: if needs_portion and @portion is none { fail missing(:share) } else { @portion },
    hoses: if @hoses.is_empty() { fail missing(:hose) } else { @hoses },
    splitters: @splitters,
    appliances: @appliances,
    nozzles: if @nozzles.is_empty() { fail missing(:nozzle) } else { @nozzles },
  }
}

fn missing(entry: Entry) -> BadTables { BadTables { message: "a line is missing: {entry.form}" } }
