// Keys, requests and certificates for the tests of single modules.
import ./endorsement { Certificate, Key }
import ./endorser { Phase, Vote }
import ./request { Action, Operation, Request }
import ./roster { Seat, ServerId, SiteId }
import ./site { Step }

pub fn key(site: SiteId, seat: Seat) -> Key { Key.issue(ServerId { site, seat }) }

// A request from ann, about the appointment "mon".
pub fn by_ann(number: Size, action: Action, sent_at: Duration = 0s) -> Request {
  Request.issue(number, Frozen.of(Operation { client: "ann", action, appointment: "mon", sent_at }))
}

// A step with no inputs, so that only its time tells it from another.
pub fn step_at(time: Duration) -> Frozen<Step> { Frozen.of(Step { time, inputs: [] }) }

// A vote on a site's first step.
pub fn vote_for(phase: Phase, round: Size, time: Duration) -> Vote {
  Vote { phase, number: 0, round, step: step_at(time) }
}

// The statement, with an endorsement from each of these seats at one site.
pub fn certified<T: Copy>(
  statement: T,
  signers: [Seat] = [1, 2, 3],
  site: SiteId = 0,
) -> Certificate<T> {
  Certificate { statement, endorsements: signers.map(seat => key(site, seat).endorse(statement)) }
}
