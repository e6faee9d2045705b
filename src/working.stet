// Works a layout out, from the nozzles back to the pump.
import ./amounts { Amount, NonNegative, Positive, add, subtract }
import ./layout { Legs, Line, Lines, Step }
import ./legs { WorkedLegs }
import ./losses
import ./tables { Nozzle, Splitter, Tables }

// The lines that leave the pump or a splitter, with the flow and pressure that it has to supply.
pub data Supply { flow: Positive, pressure: Amount, lines: List<WorkedLine> }

// `loss` is what the legs, the steps and the splitter, if there is one, use up. `need` is the
// pressure that has to enter the line. The legs' appliance loses pressure as any other does, so the
// steps begin with it.
pub data WorkedLine {
  flow: Positive,
  legs: WorkedLegs?,
  steps: List<WorkedStep>,
  end: WorkedEnd,
  loss: Amount,
  need: Amount,
}

pub data WorkedStep { step: Step, loss: Amount }

pub type WorkedEnd = nozzle(Nozzle) | splitter(Splitter, loss: NonNegative, Supply)

// The pressure that a valve at the start of one of the lines has to take off.
pub fn Supply.throttle(self, line: WorkedLine) -> Amount {
  claim if succeeds { result == @pressure - line.need }

  subtract(@pressure, line.need)
}

pub fn work(lines: Lines, tables: Tables) -> Supply {
  claim if succeeds { is_worked(result, lines, tables) }

  var worked = List<WorkedLine>()
  for at, line in lines {
    invariant worked.size == at
    invariant every i in 0..at { is_worked_line(worked[i], lines[i], tables) }

    worked.push(work_line(line, tables))
  }

  hardest = worked.max_by(line => line.need) else panic("there's at least one line")
  Supply { flow: total_flow(worked), pressure: hardest.need, lines: worked }
}

fn total_flow(lines: [WorkedLine]) -> Amount {
  claim if succeeds { result.units == lines.sum(line => line.flow.units) }

  var total = Amount(0)
  for line in lines { total = add(total, line.flow) }
  total
}

fn work_line(line: Line, tables: Tables) -> WorkedLine {
  claim if succeeds { is_worked_line(result, line, tables) }

  end: WorkedEnd = match line.end {
    :nozzle(nozzle) => :nozzle(nozzle)
    :splitter(splitter, lines) => {
      supply = work(lines, tables)
      :splitter(splitter, losses.threshold_loss(splitter.loss, supply.flow), supply)
    }
  }

  flow = end.flow()
  worked_legs = line.legs.map(given => legs.work(given, flow, tables))
  steps = work_steps(line, flow, tables)
  var loss = add(end.loss(), worked_legs?.loss else 0)
  for step in steps { loss = add(loss, step.loss) }

  need = add(loss, end.pressure_beyond())
  WorkedLine { flow, legs: worked_legs, steps, loss, need, end }
}

fn work_steps(line: Line, flow: Positive, tables: Tables) -> List<WorkedStep> {
  claim if succeeds {
    are_worked_steps(result, all_steps(line), flow.units, tables)
  }

  var worked = List<WorkedStep>()
  if line.legs is some(given) {
    worked.push(work_step(:appliance(given.appliance), flow, tables))
  }

  for step in line.steps { worked.push(work_step(step, flow, tables)) }

  worked
}

fn work_step(take step: Step, flow: Positive, tables: Tables) -> WorkedStep {
  loss = losses.step_loss(step, flow, tables)
  WorkedStep { step, loss }
}

fn WorkedEnd.flow(self) -> Positive {
  match self {
    :nozzle(nozzle) => nozzle.flow
    :splitter(_, _, supply) => supply.flow
  }
}

fn WorkedEnd.loss(self) -> Amount {
  match self {
    :nozzle(_) => 0
    :splitter(_, loss, _) => loss
  }
}

fn WorkedEnd.pressure_beyond(self) -> Amount {
  match self {
    :nozzle(nozzle) => nozzle.pressure
    :splitter(_, _, supply) => supply.pressure
  }
}

// The sum of the nozzles beyond the start of a line.
pub spec fn nozzle_flow(line: Line) -> Int {
  match line.end {
    :nozzle(nozzle) => nozzle.flow.units
    :splitter(_, lines) => lines.sum(each => nozzle_flow(each))
  }
}

// Whether every figure in `supply`, and beyond it, is right for `lines`.
pub spec fn is_worked(supply: Supply, lines: [Line], tables: Tables) -> Bool {
  supply.lines.size == lines.size
    and supply.flow.units == lines.sum(line => nozzle_flow(line))
    and (every i in 0..lines.size { is_worked_line(supply.lines[i], lines[i], tables) })
    and (every line in supply.lines { line.need <= supply.pressure })
    and (any line in supply.lines { line.need == supply.pressure })
}

pub spec fn is_worked_line(worked: WorkedLine, line: Line, tables: Tables) -> Bool {
  flow = nozzle_flow(line)
  before_end = lost_in_legs(worked) + worked.steps.sum(step => step.loss.units)
  worked.flow.units == flow
    and are_worked_legs(worked.legs, line.legs, flow, tables)
    and are_worked_steps(worked.steps, all_steps(line), flow, tables)
    and match worked.end {
      :nozzle(nozzle) => line.end == :nozzle(nozzle)
        and worked.loss.units == before_end
        and worked.need.units == worked.loss.units + nozzle.pressure.units
      :splitter(splitter, loss, supply) => line.end is :splitter(given, lines)
        and splitter == given
        and is_worked(supply, lines, tables)
        and losses.is_threshold_loss(loss.units, given.loss, flow)
        and worked.loss.units == before_end + loss.units
        and worked.need.units == worked.loss.units + supply.pressure.units
    }
}

pub spec fn lost_in_legs(line: WorkedLine) -> Int {
  if line.legs is some(worked) { worked.loss.units } else { 0 }
}

spec fn are_worked_legs(worked: WorkedLegs?, given: Legs?, flow: Int, tables: Tables) -> Bool {
  match given {
    some(laid) => worked is some(found) and legs.are_worked(found, laid, flow, tables)
    none => worked is none
  }
}

spec fn all_steps(line: Line) -> [Step] {
  if line.legs is some(given) { [Step.appliance(given.appliance)] + line.steps } else { line.steps }
}

pub spec fn are_worked_steps(
  worked: [WorkedStep],
  steps: [Step],
  flow: Int,
  tables: Tables,
) -> Bool {
  worked.size == steps.size and every i in 0..steps.size {
    worked[i].step == steps[i] and losses.is_step_loss(worked[i].loss.units, steps[i], flow, tables)
  }
}
