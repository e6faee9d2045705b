// The pressure that each part of a line uses up.
import big
import ./amounts { Amount, NonNegative, Positive, is_rounded }
import ./layout { Hose, Step }
import ./tables { Tables, ThresholdLoss }

const units_in_one = Amount(1).units

// A fall gives pressure back, so its loss is negative.
pub fn step_loss(step: Step, flow: Positive, tables: Tables) -> Amount {
  claim if succeeds { is_step_loss(result.units, step, flow.units, tables) }

  // Only a fall can ever lower the pump pressure.
  claim if succeeds and step is not :down(_) { result >= 0 }

  match step {
    :hose(hose) => friction(hose, flow, tables)
    :up(height) => lift(height, tables)
    :down(height) => -lift(height, tables)
    :appliance(appliance) => threshold_loss(appliance.loss, flow)
  }
}

// The academy's formulas, with every number counted in an Amount's smallest units.
pub spec fn is_step_loss(loss: Int, step: Step, flow: Int, tables: Tables) -> Bool {
  basis = tables.friction
  rounding = tables.rounding.units
  per_height = tables.pressure_per_height.units
  match step {
    :hose(hose) => is_rounded(
      loss,
      hose.size.coefficient.units * hose.length.units * flow * flow,
      basis.length.units * basis.flow.units * basis.flow.units,
      rounding,
    )
    :up(height) => is_rounded(loss, per_height * height.units, 1_000_000_000, rounding)
    :down(height) => is_rounded(-loss, per_height * height.units, 1_000_000_000, rounding)
    :appliance(appliance) => is_threshold_loss(loss, appliance.loss, flow)
  }
}

pub fn friction(hose: Hose, flow: NonNegative, tables: Tables) -> Amount {
  basis = tables.friction
  amounts.round_quotient(
    exact(hose.size.coefficient).mul(exact(hose.length)).mul(exact(flow)).mul(exact(flow)),
    exact(basis.length).mul(exact(basis.flow)).mul(exact(basis.flow)),
    tables.rounding,
  )
}

fn lift(height: Positive, tables: Tables) -> Amount {
  pressure = exact(tables.pressure_per_height).mul(exact(height))
  amounts.round_quotient(pressure, big.Integer.from_int(units_in_one), tables.rounding)
}

fn exact(amount: Amount) -> big.Integer { big.Integer.from_int(amount.units) }

pub fn threshold_loss(given: ThresholdLoss, flow: Positive) -> NonNegative {
  claim is_threshold_loss(result.units, given, flow.units)

  if given.above is some(above) and not is_over_threshold(above, flow) { 0 } else { given.pressure }
}

// The working's wording asks this too, so that it can't disagree with the loss beside it.
pub fn is_over_threshold(above: Positive, flow: Positive) -> Bool { flow > above }

pub spec fn is_threshold_loss(loss: Int, given: ThresholdLoss, flow: Int) -> Bool {
  match given.above {
    some(above) => loss == if flow > above.units { given.pressure.units } else { 0 }
    none => loss == given.pressure.units
  }
}
