// Works a layout out, from the nozzles back to the pump.
import ./amounts { Amount, NonNegative, Positive, add, subtract }
import ./layout { Line, Lines, Step }
import ./legs { WorkedLeg }
import ./losses
import ./tables { Nozzle, Splitter, Tables }

// The lines that leave the pump or a splitter, with the flow and pressure that it has to supply.
pub data Supply { flow: Positive, pressure: Amount, lines: List<WorkedLine> }

// `loss` is what the legs, the steps and the splitter, if there is one, use up. `need` is the
// pressure that has to enter the line.
pub data WorkedLine {
  flow: Positive,
  legs: List<WorkedLeg>,
  legs_loss: Amount,
  steps: List<WorkedStep>,
  end: WorkedEnd,
  loss: Amount,
  need: Amount,
}

pub data WorkedStep { step: Step, loss: Amount }

pub type WorkedEnd = nozzle(Nozzle) | splitter(Splitter, loss: NonNegative, Supply)

// The pressure that a valve at the start of one of the lines has to take off.
pub fn Supply.throttle(self, line: WorkedLine) -> Amount {
  claim if succeeds { result == @pressure - line.need }

  subtract(@pressure, line.need)
}

pub fn work(lines: Lines, tables: Tables) -> Supply {
  claim if succeeds { is_worked(result, lines, tables) }

  var worked = List<WorkedLine>()
  for at, line in lines {
    invariant worked.size == at
    invariant every i in 0..at { is_worked_line(worked[i], lines[i], tables) }

    worked.push(work_line(line, tables))
  }

  hardest = worked.max_by(line => line.need) else panic("there's at least one line")
  Supply { flow: total_flow(worked), pressure: hardest.need, lines: worked }
}

fn total_flow(lines: [WorkedLine]) -> Amount {
  claim if succeeds { result.units == lines.sum(line => line.flow.units) }

  var total = Amount(0)
  for line in lines { total = add(total, line.flow) }
  total
}

fn work_line(line: Line, tables: Tables) -> WorkedLine {
  claim if succeeds { is_worked_line(result, line, tables) }

  end: WorkedEnd = match line.end {
    :nozzle(nozzle) => :nozzle(nozzle)
    :splitter(splitter, lines) => {
      supply = work(lines, tables)
      :splitter(splitter, losses.threshold_loss(splitter.loss, supply.flow), supply)
    }
  }

  flow = end.flow()
  worked_legs = legs.work(line.legs, flow, tables)
  legs_loss = legs.greatest_loss(worked_legs)
  var steps = List<WorkedStep>(), loss = add(end.loss(), legs_loss)
  for step in line.steps {
    step_loss = losses.step_loss(step, flow, tables)
    steps.push(WorkedStep { step, loss: step_loss })
    loss = add(loss, step_loss)
  }

  need = add(loss, end.pressure_beyond())
  WorkedLine { flow, legs: worked_legs, legs_loss, steps, loss, need, end }
}

fn WorkedEnd.flow(self) -> Positive {
  match self {
    :nozzle(nozzle) => nozzle.flow
    :splitter(_, _, supply) => supply.flow
  }
}

fn WorkedEnd.loss(self) -> Amount {
  match self {
    :nozzle(_) => 0
    :splitter(_, loss, _) => loss
  }
}

fn WorkedEnd.pressure_beyond(self) -> Amount {
  match self {
    :nozzle(nozzle) => nozzle.pressure
    :splitter(_, _, supply) => supply.pressure
  }
}

// The sum of the nozzles beyond the start of a line.
pub spec fn nozzle_flow(line: Line) -> Int {
  match line.end {
    :nozzle(nozzle) => nozzle.flow.units
    :splitter(_, lines) => lines.sum(each => nozzle_flow(each))
  }
}

// Whether every figure in `supply`, and beyond it, is right for `lines`.
pub spec fn is_worked(supply: Supply, lines: [Line], tables: Tables) -> Bool {
  supply.lines.size == lines.size
    and supply.flow.units == lines.sum(line => nozzle_flow(line))
    and (every i in 0..lines.size { is_worked_line(supply.lines[i], lines[i], tables) })
    and (every line in supply.lines { line.need <= supply.pressure })
    and (any line in supply.lines { line.need == supply.pressure })
}

pub spec fn is_worked_line(worked: WorkedLine, line: Line, tables: Tables) -> Bool {
  flow = nozzle_flow(line)
  before_end = worked.legs_loss.units + worked.steps.sum(step => step.loss.units)
  worked.flow.units == flow
    and legs.are_worked(worked.legs, line.legs, flow, tables)
    and legs.is_greatest_loss(worked.legs_loss, worked.legs)
    and are_worked_steps(worked.steps, line.steps, flow, tables)
    and match worked.end {
      :nozzle(nozzle) => line.end == :nozzle(nozzle)
        and worked.loss.units == before_end
        and worked.need.units == worked.loss.units + nozzle.pressure.units
      :splitter(splitter, loss, supply) => line.end is :splitter(given, lines)
        and splitter == given
        and is_worked(supply, lines, tables)
        and losses.is_threshold_loss(loss.units, given.loss, flow)
        and worked.loss.units == before_end + loss.units
        and worked.need.units == worked.loss.units + supply.pressure.units
    }
}

pub spec fn are_worked_steps(
  worked: [WorkedStep],
  steps: [Step],
  flow: Int,
  tables: Tables,
) -> Bool {
  worked.size == steps.size and every i in 0..steps.size {
    worked[i].step == steps[i] and losses.is_step_loss(worked[i].loss.units, steps[i], flow, tables)
  }
}
