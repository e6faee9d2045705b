// Works out the legs at the start of a line.
import ./amounts { Amount, NonNegative, Positive, add }
import ./dealing
import ./layout { Hose, Leg }
import ./losses
import ./sharing
import ./tables { Tables }

// `loss` is the sum of its hoses' rounded losses.
pub data WorkedLeg { share: NonNegative, hoses: List<WorkedHose>, loss: Amount }

pub data WorkedHose { hose: Hose, loss: Amount }

pub fn work(legs: [Leg], flow: Positive, tables: Tables) -> List<WorkedLeg> {
  claim if succeeds { are_worked(result, legs, flow.units, tables) }

  if legs.is_empty() { return [] }
  portion = tables.portion else panic("tables that allow legs have a portion")
  shares = sharing.shares(legs, flow, portion)
  var worked = List<WorkedLeg>()
  for at, leg in legs {
    invariant worked.size == at
    invariant every i in 0..at {
      worked[i].share == shares[i] and is_worked_leg(worked[i], legs[i], tables)
    }

    worked.push(work_leg(leg, shares[at], tables))
  }

  worked
}

fn work_leg(leg: Leg, share: NonNegative, tables: Tables) -> WorkedLeg {
  claim if succeeds { result.share == share and is_worked_leg(result, leg, tables) }

  var hoses = List<WorkedHose>(), total = Amount(0)
  for at, hose in leg {
    invariant are_worked_hoses(hoses, leg[..at], share.units, tables)

    loss = losses.friction(hose, share, tables)
    hoses.push(WorkedHose { hose, loss })
    total = add(total, loss)
  }

  WorkedLeg { share, hoses, loss: total }
}

// What the legs cost their line. A line with no legs loses nothing in them.
pub fn greatest_loss(legs: [WorkedLeg]) -> Amount {
  claim is_greatest_loss(result, legs)

  legs.max_by(leg => leg.loss)?.loss else 0
}

pub spec fn is_greatest_loss(loss: Amount, legs: [WorkedLeg]) -> Bool {
  if legs.size == 0 { return loss == 0 }
  (every leg in legs { leg.loss <= loss }) and (any leg in legs { leg.loss == loss })
}

// Whether every figure in `worked` is right for `legs`, when their line carries `flow`.
pub spec fn are_worked(worked: [WorkedLeg], legs: [Leg], flow: Int, tables: Tables) -> Bool {
  if legs.size == 0 { return worked.size == 0 }
  portion = tables.portion else return false
  shares = worked.map(leg => leg.share.units)
  worked.size == legs.size
    and shares == dealing.dealt(legs.map(leg => dealing.resistance_of(leg)), flow, portion.units)
    and shares.sum() == flow
    and every i in 0..legs.size { is_worked_leg(worked[i], legs[i], tables) }
}

spec fn is_worked_leg(worked: WorkedLeg, leg: Leg, tables: Tables) -> Bool {
  are_worked_hoses(worked.hoses, leg, worked.share.units, tables)
    and worked.loss.units == worked.hoses.sum(hose => hose.loss.units)
}

spec fn are_worked_hoses(worked: [WorkedHose], hoses: [Hose], share: Int, tables: Tables) -> Bool {
  worked.size == hoses.size and every i in 0..hoses.size {
    worked[i].hose == hoses[i]
      and losses.is_step_loss(worked[i].loss.units, :hose(hoses[i]), share, tables)
  }
}
