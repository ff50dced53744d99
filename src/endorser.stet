// What a server may endorse while its site agrees on a step, in the manner of PBFT and Tendermint.
//
// These rules alone keep a site's honest servers in agreement. When to use them is up to
// agreement.stet.
//
// A step is settled in rounds. In each, a server may *prepare* one step. If it sees that three have
// prepared a step, it may *confirm* that step, which locks it. Three confirmations decide the step.
part proofs/endorser

import ./endorsement { Certificate, Endorsement, Key }
import ./roster { Seat, SiteId }
import ./site { Step }

pub type Phase = prepare | confirm

// `number` counts the steps that the site took before this one.
pub data Vote { phase: Phase, number: Size, round: Size, step: Frozen<Step> }

pub type Endorser {
  pub readonly key: Key,
  pub readonly log: List<Certificate<Vote>> = [],  // The confirmations of each step that's decided.

  // These are about the step after the log.
  pub readonly lock: Certificate<Vote>? = none,  // The last preparations that it confirmed.
  prepared_round: Size? = none,

  // All that it has ever prepared, and the preparations that it has ever confirmed.
  preparations: ProofOnly<List<Preparation>> = proof_only([]),
  locks: ProofOnly<List<Certificate<Vote>>> = proof_only([]),
}
  // Every step that the site takes has three confirmations from its own servers.
  claim every number, each in @log { attests(each, @key.owner.site, :confirm, number) }

  // It prepares one step in each round.
  claim every each in @preparations { has_reached(@log.size, @prepared_round, each.vote) }
  claim every one in @preparations {
    every other in @preparations { not is_rival(one.vote, other.vote) }
  }

  // It confirms only what three have prepared, and then respects that lock.
  claim every each in @locks {
    attests(each, @key.owner.site, :prepare, each.statement.number)
      and has_reached(@log.size, @lock?.statement.round, each.statement)
  }
  claim every lock in @locks {
    every each in @preparations { respects(each, lock.statement, @key.owner.site) }
  }

  // It never takes back a vote or a step.
  claim every method { @continues(old self) }

pub spec fn Endorser.continues(self, earlier: Endorser) -> Bool {
  @key == earlier.key
    and earlier.log.is_prefix_of(@log)
    and earlier.preparations.is_prefix_of(@preparations)
    and earlier.locks.is_prefix_of(@locks)
}

pub spec fn attests(
  certificate: Certificate<Vote>,
  site: SiteId,
  phase: Phase,
  number: Int,
) -> Bool {
  certificate.statement.phase == phase
    and certificate.statement.number == number
    and certificate.speaks_for(site)
}

pub fn Endorser.new(take key: Key) -> Endorser { Endorser { key } }

// True if three of the site's servers cast this vote, in this phase of the step after the log.
pub fn Endorser.is_current(self, certificate: Certificate<Vote>, phase: Phase) -> Bool {
  claim result == attests(certificate, @key.owner.site, phase, @log.size)

  vote = certificate.statement
  vote.phase == phase and vote.number == @log.size and certificate.is_from(@key.owner.site)
}

// A locked server prepares only the step that it's locked on, unless `grounds` shows that three
// servers have prepared this one since.
pub fn Endorser.prepare(
  edit self,
  round: Size,
  step: Frozen<Step>,
  grounds: Certificate<Vote>?,
) -> Endorsement<Vote>? {
  claim if result is some(made) { made.signer == @key.owner and has_cast(self, made.statement) }

  if @prepared_round is some(last) and round <= last { return none }

  cited = if @lock is some(lock) and lock.statement.step == step { @lock } else { grounds }
  if @lock is some(lock) {
    earlier = try cited
    if not @is_current(earlier, :prepare) or earlier.statement.step != step { return none }
    if not lock.statement.round <= earlier.statement.round < round { return none }
  }

  vote = Vote { phase: :prepare, number: @log.size, round, step }
  @prepared_round = round
  @preparations = proof_only(@preparations + [Preparation { vote, cited }])
  @key.endorse(vote)
}

// It never goes back to confirm a round after it has prepared in a later one.
pub fn Endorser.confirm(edit self, prepared: Certificate<Vote>) -> Endorsement<Vote>? {
  claim if result is some(made) { made.signer == @key.owner and has_cast(self, made.statement) }

  round = prepared.statement.round
  if @prepared_round is some(last) and round < last { return none }
  if @lock is some(lock) and round <= lock.statement.round { return none }
  if not @is_current(prepared, :prepare) { return none }

  @lock = prepared
  @locks = proof_only(@locks + [prepared])
  @key.endorse(Vote { ..prepared.statement, phase: :confirm })
}

// Adds the step to the log, if it's the next one and three servers confirmed it.
pub fn Endorser.decide(edit self, confirmed: Certificate<Vote>) -> Bool {
  claim result == attests(confirmed, @key.owner.site, :confirm, (old @log).size)
  claim @log == if result { old @log + [confirmed] } else { old @log }

  if not @is_current(confirmed, :confirm) { return false }
  @log.push(confirmed)
  @lock = none
  @prepared_round = none
  true
}

// True if these are the four servers of a site, and nobody has forged an honest one's endorsement.
// It says nothing of the liar, which may have endorsed anything.
pub spec fn is_site(servers: [Endorser], site: SiteId, liar: Seat) -> Bool {
  servers.size == 4 and every seat, server in servers {
    seat == liar
      or (server.key.owner.site == site and has_genuine_inputs(servers, site, liar, server))
  }
}

// With at most one liar in a site, no two of its servers ever decide on different steps.
pub proof fn steps_agree(
  servers: [Endorser],
  site: SiteId,
  liar: Seat,
  one: Seat,
  other: Seat,
  number: Int,
) {
  require is_site(servers, site, liar), one != liar, other != liar
  require 0 <= number < servers[one].log.size, number < servers[other].log.size
  claim servers[one].log[number].statement.step == servers[other].log[number].statement.step

  confirmations_agree(servers, site, liar, servers[one].log[number], servers[other].log[number])
}

pub spec fn Endorser.prepared_nothing_after(self, time: Duration) -> Bool {
  every each in @preparations { each.vote.step.time <= time }
}

// With at most one liar in a site, a decided step's time is one that some honest server allowed.
pub proof fn step_is_past(
  servers: [Endorser],
  site: SiteId,
  liar: Seat,
  one: Seat,
  number: Int,
  now: Duration,
) {
  require is_site(servers, site, liar), one != liar, 0 <= number < servers[one].log.size
  require every seat, server in servers { seat == liar or server.prepared_nothing_after(now) }
  claim servers[one].log[number].statement.step.time <= now

  decided = servers[one].log[number]
  witness = servers[common_backer(site, liar, decided, decided)]
  if witness.locks.first_where(each => is_same_choice(each.statement, decided.statement))
      is some(lock) {
    prove has_cast(servers[common_backer(site, liar, lock, lock)], lock.statement)
  }
}
