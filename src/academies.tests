// Generated academies, each with its own tables and a layout that uses them. Every figure is a
// whole number of thousandths, so that a model can work with it and share nothing with the program.
import random

pub data Academy {
  length_unit: Text,
  diameter_unit: Text,
  flow_unit: Text,
  pressure_unit: Text,
  basis_length: Int,
  basis_flow: Int,
  per_height: Int,
  rounding: Int,
  portion: Int,
  hoses: List<HoseRow>,
  splitters: List<SplitterRow>,
  appliances: List<ApplianceRow>,
  nozzles: List<NozzleRow>,
}

pub data HoseRow { diameter: Int, coefficient: Int, section: Int }
pub data SplitterRow { name: Text, outlets: Int, loss: Int, above: Int }
pub data ApplianceRow { name: Text, inlets: Int, loss: Int, above: Int }
pub data NozzleRow { name: Text, flow: Int, pressure: Int }

// One line of a layout, as an instructor might write it, with all that's beyond it. A leg's parts
// are all hoses.
pub data Lay { legs: List<List<Part>>, parts: List<Part>, end: LayEnd }
pub type Part = hose(HoseRow, sections: Int) | up(Int) | down(Int) | appliance(ApplianceRow)
pub type LayEnd = nozzle(NozzleRow) | splitter(SplitterRow, List<Lay>)

pub data Lesson { academy: Academy, lays: List<Lay> }

// A test makes many lessons from its seed, since one is quick, and most have no tie or near tie.
// A big layout is often below zero somewhere, so in half of them the nozzles' pressure outweighs
// any fall.
pub fn lessons(seed: u64) -> List<Lesson> {
  var rng = random.new(seed), drawn = List<Lesson>()
  for index in 0..16 {
    academy = draw_academy(edit rng, extra_pressure: if index < 8 { 0 } else { 20_000_000 })
    drawn.push(Lesson { lays: draw_lays(edit rng, academy, 3, 3), academy })
  }

  // Lines are seldom alike by chance.
  for index in 0..16 by 2 {
    drawn.push(Lesson { ..drawn[index], lays: with_repeats(edit rng, drawn[index].lays) })
  }

  drawn
}

// Lessons of one line that ends in a fall, with just enough or too little pressure at the top. Few
// of the lessons above are near zero anywhere.
pub fn downhill_lessons(seed: u64) -> List<Lesson> {
  var rng = random.new(seed), drawn = List<Lesson>()
  for _ in 0..16 {
    academy = Academy { ..draw_academy(edit rng, extra_pressure: 0), per_height: 1_000 }
    var lay = draw_lays(edit rng, academy, outlets: 3, depth: 0)[0]
    :nozzle(nozzle) = lay.end else panic("there's no depth for a splitter")
    lay.parts.push(:down(nozzle.pressure + pick(edit rng, [0, 1, 700, 10_000])))
    drawn.push(Lesson { academy, lays: [lay] })
  }

  drawn
}

// Replaces some lines and legs with copies of earlier ones, which needn't be next to them.
fn with_repeats(edit rng: random.Rng, take lays: List<Lay>) -> List<Lay> {
  for edit lay in lays {
    for at in 1..lay.legs.size { lay.legs[at] = lay.legs[rng.below(at + 1)] }
    if lay.end is :splitter(row, beyond) {
      lay.end = :splitter(row, with_repeats(edit rng, beyond))
    }
  }

  for at in 1..lays.size {
    // A line with more legs might need more outlets than there are.
    earlier = lays[rng.below(at + 1)]
    if earlier.legs.size <= lays[at].legs.size { lays[at] = earlier }
  }

  lays
}

fn pick<T: Copy>(edit rng: random.Rng, choices: [T]) -> T {
  rng.choice(choices) else panic("there's a choice")
}

// Each figure has few values, so that branches tie, or nearly do, and a flow is often just at a
// splitter's threshold. The tables are in no order, and no loss is near the program's limit.
fn draw_academy(edit rng: random.Rng, extra_pressure: Int) -> Academy {
  var hoses = List<HoseRow>(), splitters = List<SplitterRow>(), nozzles = List<NozzleRow>()
  for diameter in [45_000, 1_750, 3_000] {
    hoses.push(HoseRow {
      diameter,
      coefficient: pick(edit rng, [0, 5, 305, 2_000, 24_600]),
      section: pick(edit rng, [500, 15_000, 15_240, 50_000]),
    })
  }

  flow = pick(edit rng, [12_500, 50_000, 175_000])
  for name in ["wye", "Verteiler", "y-2.5"] {
    splitters.push(SplitterRow {
      name: copy name,
      outlets: pick(edit rng, [2, 3, 4, 12]),
      loss: pick(edit rng, [0, 25, 700, 10_000]),
      above: flow * rng.below(7),
    })
  }

  var appliances = List<ApplianceRow>()
  for name in ["siamese", "Sammelstück", "down-pipe"] {
    appliances.push(ApplianceRow {
      name: copy name,
      inlets: pick(edit rng, [1, 2, 3, 12]),
      loss: pick(edit rng, [0, 25, 700, 10_000]),
      above: flow * rng.below(4),
    })
  }

  for name in ["x", "Düse_1-1/8", "upper"] {
    nozzles.push(NozzleRow {
      name: copy name,
      flow: flow * (1 + rng.below(3)),
      pressure: extra_pressure + pick(edit rng, [3_500, 7_000, 7_001, 7_250, 100_000]),
    })
  }

  rng.shuffle(edit hoses)
  rng.shuffle(edit splitters)
  rng.shuffle(edit appliances)
  rng.shuffle(edit nozzles)
  Academy {
    length_unit: copy pick(edit rng, ["ft", "m", "米"]),
    diameter_unit: copy pick(edit rng, ["in", "mm"]),
    flow_unit: copy pick(edit rng, ["gpm", "L/min", "m³/h"]),
    pressure_unit: copy pick(edit rng, ["psi", "kPa", "bar"]),
    basis_length: pick(edit rng, [7_000, 30_480, 100_000]),
    basis_flow: pick(edit rng, [100_000, 378_500, 1_000_000]),
    per_height: pick(edit rng, [0, 98, 434, 500, 10_000]),
    rounding: pick(edit rng, [1, 50, 100, 250, 1_000, 5_000]),
    portion: pick(edit rng, [2_500, 7_001, 12_500, 60_000]),
    hoses,
    splitters,
    appliances,
    nozzles,
  }
}

fn draw_lays(edit rng: random.Rng, academy: Academy, outlets: Int, depth: Int) -> List<Lay> {
  var lays = List<Lay>()
  count = 1 + rng.below(min(outlets, 4))
  var spare = outlets - count
  for _ in 0..count {
    var legs = List<List<Part>>(), parts = List<Part>()
    appliance = pick(edit rng, academy.appliances)
    leg_count = min(1 + rng.below(4), min(appliance.inlets, spare + 1))
    if leg_count > 1 {
      for _ in 0..leg_count { legs.push(draw_leg(edit rng, academy)) }
      parts.push(:appliance(appliance))
      spare -= leg_count - 1
    }

    for _ in 0..rng.below(5) {
      height = pick(edit rng, [100, 2_500, 20_000, 120_050])
      parts.push(match rng.below(5) {
        0 => :up(height)
        1 => :down(height)
        2 => :appliance(pick(edit rng, academy.appliances))
        else => :hose(pick(edit rng, academy.hoses), 1 + rng.below(4))
      })
    }

    end: LayEnd = if depth > 0 and rng.below(5) < 2 {
      splitter = pick(edit rng, academy.splitters)
      :splitter(splitter, draw_lays(edit rng, academy, splitter.outlets, depth - 1))
    } else {
      :nozzle(pick(edit rng, academy.nozzles))
    }

    lays.push(Lay { legs, parts, end })
  }

  lays
}

fn draw_leg(edit rng: random.Rng, academy: Academy) -> List<Part> {
  var hoses = List<Part>()
  for _ in 0..=rng.below(3) {
    hoses.push(:hose(pick(edit rng, academy.hoses), 1 + rng.below(2)))
  }

  hoses
}

// Writes thousandths with at least `places` decimal places, and no other trailing zero.
pub fn number(thousandths: Int, places: Int = 0) -> Text {
  var fraction = (thousandths.abs() % 1000).zero_pad(3)
  while fraction.size > places and fraction.ends_with("0") { _ = fraction.pop() }
  whole = "{if thousandths < 0 { "-" } else { "" }}{thousandths.abs() / 1000}"
  if fraction.is_empty() { whole } else { "{whole}.{fraction}" }
}

pub fn Lesson.tables_text(self) -> Text {
  academy = @academy
  var text = "units length {academy.length_unit} diameter {academy.diameter_unit}"
  text.add(" flow {academy.flow_unit} pressure {academy.pressure_unit}\n")
  text.add("friction length {number(academy.basis_length)} flow {number(academy.basis_flow)}\n")
  text.add("height {number(academy.per_height)}\nround {number(academy.rounding)}\n")
  text.add("share {number(academy.portion)}\n")
  for row in academy.hoses {
    text.add("hose {number(row.diameter)} coefficient {number(row.coefficient)}")
    text.add(" section {number(row.section)}\n")
  }

  for row in academy.splitters {
    text.add("splitter {row.name} outlets {row.outlets} loss {number(row.loss)}")
    text.add(if row.above == 0 { "\n" } else { " above {number(row.above)}\n" })
  }

  for row in academy.appliances {
    text.add("appliance {row.name} inlets {row.inlets} loss {number(row.loss)}")
    text.add(if row.above == 0 { "\n" } else { " above {number(row.above)}\n" })
  }

  for row in academy.nozzles {
    text.add("nozzle {row.name} flow {number(row.flow)} pressure {number(row.pressure)}\n")
  }

  text
}

// The layout, spelled as the normalized line wouldn't spell it.
pub fn Lesson.layout_text(self) -> Text { written(@lays, has_counts: false) }

// The same, with a count on every line and leg.
pub fn Lesson.counted_text(self) -> Text { written(@lays, has_counts: true) }

fn written(lays: [Lay], has_counts: Bool) -> Text {
  lines = lays.map(lay => {
    legs = written_list(lay.legs.map(written_parts), has_counts)
    (if legs.is_empty() { "" } else { "[{legs}]" }) + written_parts(lay.parts) + match lay.end {
      :nozzle(row) => row.name.upper_ascii()
      :splitter(row, beyond) => "{row.name.lower_ascii()} ({written(beyond, has_counts)})"
    }
  })

  written_list(lines, has_counts)
}

fn written_list(items: [Text], has_counts: Bool) -> Text {
  if not has_counts { return items.join(",") }
  items.chunks_by(item => item).map(run => "0{run.size}  OF {run[0]}").join(",")
}

fn written_parts(parts: List<Part>) -> Text {
  words = parts.map(part => match part {
    :hose(row, sections) => "{number(sections * row.section, 1)}X{number(row.diameter, 3)} "
    :up(height) => "+{number(height)} "
    :down(height) => "-{number(height)} "
    :appliance(row) => "{row.name.upper_ascii()} "
  })

  words.join("")
}
