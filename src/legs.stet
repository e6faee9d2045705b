// Works out the legs at the start of a line.
import ./amounts { Amount, NonNegative, Positive, add }
import ./dealing
import ./layout { Hose, Leg, Legs }
import ./losses
import ./sharing
import ./tables { Appliance, Tables }

// `loss` is what the legs cost their line, which is the greatest of their own losses.
pub data WorkedLegs { runs: List<WorkedLeg>, loss: Amount, appliance: Appliance }

// `loss` is the sum of its hoses' rounded losses.
pub data WorkedLeg { share: NonNegative, hoses: List<WorkedHose>, loss: Amount }

pub data WorkedHose { hose: Hose, loss: Amount }

pub fn work(legs: Legs, flow: Positive, tables: Tables) -> WorkedLegs {
  claim if succeeds { are_worked(result, legs, flow.units, tables) }

  portion = tables.portion else panic("tables that allow legs have a portion")
  shares = sharing.shares(legs.runs, flow, portion)
  var runs = List<WorkedLeg>()
  for at, leg in legs.runs {
    invariant runs.size == at
    invariant every i in 0..at {
      runs[i].share == shares[i] and is_worked_leg(runs[i], legs.runs[i], tables)
    }

    runs.push(work_leg(leg, shares[at], tables))
  }

  loss = greatest_loss(runs)
  WorkedLegs { runs, loss, appliance: legs.appliance }
}

fn work_leg(leg: Leg, share: NonNegative, tables: Tables) -> WorkedLeg {
  claim if succeeds { result.share == share and is_worked_leg(result, leg, tables) }

  var hoses = List<WorkedHose>(), total = Amount(0)
  for at, hose in leg {
    invariant are_worked_hoses(hoses, leg[..at], share.units, tables)

    loss = losses.friction(hose, share, tables)
    hoses.push(WorkedHose { hose, loss })
    total = add(total, loss)
  }

  WorkedLeg { share, hoses, loss: total }
}

fn greatest_loss(legs: [WorkedLeg]) -> Amount {
  claim is_greatest_loss(result, legs)

  legs.max_by(leg => leg.loss)?.loss else panic("there's at least one leg")
}

spec fn is_greatest_loss(loss: Amount, legs: [WorkedLeg]) -> Bool {
  (every leg in legs { leg.loss <= loss }) and (any leg in legs { leg.loss == loss })
}

// Whether every figure in `worked` is right for `legs`, when their line carries `flow`.
pub spec fn are_worked(worked: WorkedLegs, legs: Legs, flow: Int, tables: Tables) -> Bool {
  portion = tables.portion else return false
  resistances = legs.runs.map(leg => dealing.resistance_of(leg))
  shares = worked.runs.map(leg => leg.share.units)
  worked.runs.size == legs.runs.size
    and shares == dealing.dealt(resistances, flow, portion.units)
    and shares.sum() == flow
    and (every i in 0..legs.runs.size { is_worked_leg(worked.runs[i], legs.runs[i], tables) })
    and is_greatest_loss(worked.loss, worked.runs)
    and worked.appliance == legs.appliance
}

spec fn is_worked_leg(worked: WorkedLeg, leg: Leg, tables: Tables) -> Bool {
  are_worked_hoses(worked.hoses, leg, worked.share.units, tables)
    and worked.loss.units == worked.hoses.sum(hose => hose.loss.units)
}

spec fn are_worked_hoses(worked: [WorkedHose], hoses: [Hose], share: Int, tables: Tables) -> Bool {
  worked.size == hoses.size and every i in 0..hoses.size {
    worked[i].hose == hoses[i]
      and losses.is_step_loss(worked[i].loss.units, :hose(hoses[i]), share, tables)
  }
}
