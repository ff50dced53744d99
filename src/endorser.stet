// What a server may endorse while its site agrees on a step, in the manner of PBFT and Tendermint.
//
// These rules alone keep a site's honest servers in agreement. When to use them is up to
// agreement.stet.
//
// A step is settled in rounds. In each, a server may *prepare* one step. If it sees that three have
// prepared a step, it may *confirm* that step, which locks it. Three confirmations decide the step.
import ./endorsement { Certificate, Endorsement, Key }
import ./site { Step }

pub type Phase = prepare | confirm

// `number` counts the steps that the site took before this one.
pub data Vote { phase: Phase, number: Size, round: Size, step: Frozen<Step> }

pub type Endorser {
  pub readonly key: Key,
  pub readonly log: List<Certificate<Vote>> = [],  // The confirmations of each step that's decided.

  // These are about the step after the log.
  pub readonly lock: Certificate<Vote>? = none,  // The last preparations that it confirmed.
  prepared_round: Size? = none,
}

pub fn Endorser.new(take key: Key) -> Endorser { Endorser { key } }

// True if three of the site's servers cast this vote, in this phase of the step after the log.
pub fn Endorser.is_current(self, certificate: Certificate<Vote>, phase: Phase) -> Bool {
  vote = certificate.statement
  vote.phase == phase and vote.number == @log.size and certificate.is_from(@key.owner.site)
}

// A locked server prepares only the step that it's locked on, unless `grounds` shows that three
// servers have prepared this one since.
pub fn Endorser.prepare(
  edit self,
  round: Size,
  step: Frozen<Step>,
  grounds: Certificate<Vote>?,
) -> Endorsement<Vote>? {
  if @prepared_round is some(last) and round <= last { return none }

  vote = Vote { phase: :prepare, number: @log.size, round, step }
  if @lock is some(lock) {
    cited = if lock.statement.step == step { lock } else { try grounds }
    if not @is_current(cited, :prepare) or cited.statement.step != step { return none }
    if not lock.statement.round <= cited.statement.round < round { return none }
  }

  @prepared_round = round
  @key.endorse(vote)
}

// It never goes back to confirm a round after it has prepared in a later one.
pub fn Endorser.confirm(edit self, prepared: Certificate<Vote>) -> Endorsement<Vote>? {
  round = prepared.statement.round
  if @prepared_round is some(last) and round < last { return none }
  if @lock is some(lock) and round <= lock.statement.round { return none }
  if not @is_current(prepared, :prepare) { return none }

  @lock = prepared
  @key.endorse(Vote { ..prepared.statement, phase: :confirm })
}

// Adds the step to the log, if it's the next one and three servers confirmed it.
pub fn Endorser.decide(edit self, confirmed: Certificate<Vote>) -> Bool {
  if not @is_current(confirmed, :confirm) { return false }
  @log.push(confirmed)
  @lock = none
  @prepared_round = none
  true
}
