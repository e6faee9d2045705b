// A hose layout, as a tree. A line runs from the pump or a splitter to a nozzle or a splitter.
import ./amounts { Positive }
import ./tables { Appliance, HoseSize, Nozzle, Splitter, Tables }

// The lines that leave one place. A whole layout is the lines that leave the pump.
pub type Lines = List<Line> where it.size > 0

// The water goes through any legs and their appliance, and then through the steps.
pub data Line { legs: Legs? = none, steps: List<Step>, end: End }

// Runs of hose that are laid side by side, and the appliance that they go into.
pub data Legs { runs: List<Leg>, appliance: Appliance }

pub type Leg = List<Hose> where it.size > 0

pub type Step = hose(Hose) | up(Positive) | down(Positive) | appliance(Appliance)

pub type End = nozzle(Nozzle) | splitter(Splitter, Lines)

pub type Hose { pub readonly size: HoseSize, pub readonly length: Positive }
  // Every length comes to a whole number of sections.
  claim @length.units % @size.section.units == 0

// Returns none unless the length is a whole number of sections.
pub fn Hose.of(size: HoseSize, length: Positive) -> Hose? {
  claim (result is not none) == (length.units % size.section.units == 0)
  claim if result is some(hose) { hose.size == size and hose.length == length }

  if length.units % size.section.units == 0 { Hose { size, length } } else { none }
}

pub fn Hose.sections(self) -> Int {
  claim result >= 1 and result * @size.section.units == @length.units

  @length.units / @size.section.units
}

// Returns the one hose that two in a row amount to, if they're of one size.
fn Hose.joined(self, next: Hose) -> Hose? {
  if @size != next.size { return none }
  Hose.of(@size, amounts.add(@length, next.length))
    else panic("whole sections add up to whole sections")
}

pub fn Step.is_height_change(self) -> Bool { self is :up(_) | :down(_) }

// Returns the one step that two in a row amount to, if they're hose of one size, or both go up, or
// both go down. A climb and then a fall stay apart, since the water still has to reach the crest.
pub fn Step.joined(self, next: Step) -> Step? {
  claim if succeeds { (result is not none) == are_alike(self, next) }
  claim if succeeds and result is some(both) {
    are_alike(both, self) and extent(both) == extent(self) + extent(next)
  }

  match (self, next) {
    (:hose(a), :hose(b)) => :hose(try a.joined(b))
    (:up(a), :up(b)) => :up(amounts.add(a, b))
    (:down(a), :down(b)) => :down(amounts.add(a, b))
    else => none
  }
}

// Adds a step to the end of a line. It's joined to a like one before it, so that 100x3 100x3 is
// rounded just as 200x3 is.
pub fn add_step(edit steps: List<Step>, step: Step) {
  // The line gains just this step's hose, climb or fall.
  claim if succeeds {
    every kind: Step {
      total_like(kind, steps) == total_like(kind, old steps) + total_like(kind, [step])
    }
  }

  // It comes last, and the steps before it stay as they were.
  claim if succeeds {
    steps.size > 0
      and (step is :appliance(_) or are_alike(steps[steps.size - 1], step))
      and steps[..steps.size - 1].is_prefix_of(old steps)
  }

  // An appliance is never joined, and nothing is joined across one.
  claim if succeeds and (step is :appliance(_) or (old steps).last() is some(:appliance(_))) {
    steps == old steps + [step]
  }

  claim if succeeds and are_joined(old steps) { are_joined(steps) }

  if steps.last() is some(last) and last.joined(step) is some(both) {
    steps[steps.size - 1] = both
  } else {
    steps.push(step)
  }
}

// Adds a hose to the end of a leg, and joins it as `add_step` would.
pub fn add_hose(edit leg: Leg, hose: Hose) {
  // The leg gains just this hose, at its end.
  claim if succeeds {
    last = (old leg).size - 1
    if (old leg)[last].size == hose.size {
      leg.size == last + 1
        and leg[..last] == (old leg)[..last]
        and leg[last].size == hose.size
        and leg[last].length.units == (old leg)[last].length.units + hose.length.units
    } else {
      leg == old leg + [hose]
    }
  }

  if leg[leg.size - 1].joined(hose) is some(both) {
    leg[leg.size - 1] = both
  } else {
    leg.push(hose)
  }
}

// How many of its splitter's outlets the line takes.
pub fn Line.outlets(self) -> Int { @legs?.runs.size else 1 }

// How many hoses, height changes, appliances, splitters and nozzles are in the lines and beyond.
pub fn count_parts(lines: [Line]) -> Int {
  claim result == lines.sum(line => line_parts(line))

  var total = 0
  for line in lines {
    if line.legs is some(legs) { total += legs.runs.sum(leg => leg.size) + 1 }
    total += line.steps.size + 1
    if line.end is :splitter(_, beyond) { total += count_parts(beyond) }
  }

  total
}

// Whether the line, and all that's beyond it, uses only equipment that's in the tables, and has an
// outlet for each line or leg that leaves a splitter, and an inlet for each leg.
pub spec fn is_buildable(line: Line, tables: Tables) -> Bool {
  are_buildable_legs(line.legs, tables)
    and (every step in line.steps { is_stocked(step, tables) })
    and is_buildable_end(line.end, tables)
}

pub spec fn are_buildable_legs(given: Legs?, tables: Tables) -> Bool {
  legs = given else return true
  (every leg in legs.runs { is_stocked_leg(leg, tables) })
    and tables.appliances.has(legs.appliance)
    and 2 <= legs.runs.size <= legs.appliance.inlets
}

pub spec fn is_buildable_end(end: End, tables: Tables) -> Bool {
  match end {
    :nozzle(nozzle) => tables.nozzles.has(nozzle)
    :splitter(splitter, lines) => tables.splitters.has(splitter)
      and lines.sum(line => if line.legs is some(legs) { legs.runs.size } else { 1 })
        <= splitter.outlets
      and every line in lines { is_buildable(line, tables) }
  }
}

pub spec fn is_stocked(step: Step, tables: Tables) -> Bool {
  match step {
    :hose(hose) => tables.hoses.has(hose.size)
    :appliance(appliance) => tables.appliances.has(appliance)
    :up(_) | :down(_) => true
  }
}

pub spec fn is_stocked_leg(leg: Leg, tables: Tables) -> Bool {
  every hose in leg { tables.hoses.has(hose.size) }
}

pub spec fn line_parts(line: Line) -> Int {
  legs_parts(line.legs) + line.steps.size + end_parts(line.end)
}

// The legs' hoses and their appliance.
spec fn legs_parts(given: Legs?) -> Int {
  if given is some(legs) { legs.runs.sum(leg => leg.size) + 1 } else { 0 }
}

pub spec fn end_parts(end: End) -> Int {
  match end {
    :nozzle(_) => 1
    :splitter(_, lines) => 1 + lines.sum(line => line_parts(line))
  }
}

pub spec fn are_alike(a: Step, b: Step) -> Bool {
  match a {
    :hose(hose) => b is :hose(other) and other.size == hose.size
    :up(_) => b is :up(_)
    :down(_) => b is :down(_)
    :appliance(_) => false
  }
}

// Whether no two steps in a row are alike.
pub spec fn are_joined(steps: [Step]) -> Bool {
  every i in 1..steps.size { not are_alike(steps[i - 1], steps[i]) }
}

// A step's length or height.
pub spec fn extent(step: Step) -> Int {
  match step {
    :hose(hose) => hose.length.units
    :up(height) | :down(height) => height.units
    :appliance(_) => 0
  }
}

// The whole length of one size of hose, or the whole climb or fall, as `kind` is.
pub spec fn total_like(kind: Step, steps: [Step]) -> Int {
  steps.sum(step => if are_alike(kind, step) { extent(step) } else { 0 })
}
