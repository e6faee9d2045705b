// A hose layout, as a tree. A line runs from the pump or a splitter to a nozzle or a splitter.
import ./amounts { Positive }
import ./tables { HoseSize, Nozzle, Splitter }

// The lines that leave one place. A whole layout is the lines that leave the pump.
pub type Lines = List<Line> where it.size > 0

pub data Line { steps: List<Step>, end: End }

pub type Step = hose(Hose) | up(Positive) | down(Positive)

pub type End = nozzle(Nozzle) | splitter(Splitter, Lines)

pub type Hose { pub readonly size: HoseSize, pub readonly length: Positive }
  // Every length comes to a whole number of sections.
  claim @length.units % @size.section.units == 0

// Returns none unless the length is a whole number of sections.
pub fn Hose.of(size: HoseSize, length: Positive) -> Hose? {
  claim (result is not none) == (length.units % size.section.units == 0)
  claim if result is some(hose) { hose.size == size and hose.length == length }

  if length.units % size.section.units == 0 { Hose { size, length } } else { none }
}

pub fn Hose.sections(self) -> Int {
  claim result >= 1 and result * @size.section.units == @length.units

  @length.units / @size.section.units
}

// Returns the one step that two in a row amount to, if they're hose of one size, or both go up, or
// both go down. A climb and then a fall stay apart, since the water still has to reach the crest.
pub fn Step.joined(self, next: Step) -> Step? {
  match (self, next) {
    (:hose(a), :hose(b)) if a.size == b.size => {
      hose = Hose.of(a.size, amounts.add(a.length, b.length))
        else panic("whole sections add up to whole sections")
      :hose(hose)
    }
    (:up(a), :up(b)) => :up(amounts.add(a, b))
    (:down(a), :down(b)) => :down(amounts.add(a, b))
    else => none
  }
}
