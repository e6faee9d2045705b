// Works out the legs at the start of a line.
import ./amounts { Amount, NonNegative, Positive, add }
import ./layout { Hose, Leg }
import ./losses
import ./sharing
import ./tables { Tables }

// `loss` is the sum of its hoses' rounded losses.
pub data WorkedLeg { share: NonNegative, hoses: List<WorkedHose>, loss: Amount }

pub data WorkedHose { hose: Hose, loss: Amount }

pub fn work(legs: [Leg], flow: Positive, tables: Tables) -> List<WorkedLeg> {
  if legs.is_empty() { return [] }
  portion = tables.portion else panic("tables that allow legs have a portion")
  shares = sharing.shares(legs, flow, portion)
  var worked = List<WorkedLeg>()
  for at, leg in legs { worked.push(work_leg(leg, shares[at], tables)) }
  worked
}

fn work_leg(leg: Leg, share: NonNegative, tables: Tables) -> WorkedLeg {
  var hoses = List<WorkedHose>(), total = Amount(0)
  for hose in leg {
    loss = losses.friction(hose, share, tables)
    hoses.push(WorkedHose { hose, loss })
    total = add(total, loss)
  }

  WorkedLeg { share, hoses, loss: total }
}

// What the legs cost their line. A line with no legs loses nothing in them.
pub fn greatest_loss(legs: [WorkedLeg]) -> Amount { legs.max_by(leg => leg.loss)?.loss else 0 }
