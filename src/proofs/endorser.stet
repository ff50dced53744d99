// Why a site's honest servers agree: once three have confirmed a step, any three that prepare in a
// later round include an honest server that's locked on it.
part of endorser

// A vote to prepare, and the certificate that let the server cast it despite any lock.
spec data Preparation { vote: Vote, cited: Certificate<Vote>? }

spec fn is_rival(one: Vote, other: Vote) -> Bool {
  one.number == other.number and one.round == other.round and one.step != other.step
}

spec fn has_reached(number: Int, round: Size?, vote: Vote) -> Bool {
  vote.number < number or (vote.number == number and round is some(last) and vote.round <= last)
}

// True if the preparation was free of the lock, or cited preparations that are at least as recent.
spec fn respects(preparation: Preparation, locked: Vote, site: SiteId) -> Bool {
  vote = preparation.vote
  if vote.number != locked.number or vote.round <= locked.round { return true }
  preparation.cited is some(cited)
    and attests(cited, site, :prepare, vote.number)
    and cited.statement.step == vote.step
    and locked.round <= cited.statement.round < vote.round
}

spec fn is_same_choice(one: Vote, other: Vote) -> Bool {
  one.number == other.number and one.round == other.round and one.step == other.step
}

spec fn has_cast(server: Endorser, vote: Vote) -> Bool {
  match vote.phase {
    :prepare => any each in server.preparations { is_same_choice(each.vote, vote) }
    :confirm => any each in server.locks { is_same_choice(each.statement, vote) }
  }
}

spec fn is_genuine(
  servers: [Endorser],
  site: SiteId,
  liar: Seat,
  certificate: Certificate<Vote>,
) -> Bool {
  every seat, server in servers {
    if seat != liar and certificate.is_backed_by(site, seat) {
      has_cast(server, certificate.statement)
    }
  }
}

spec fn has_genuine_inputs(
  servers: [Endorser],
  site: SiteId,
  liar: Seat,
  server: Endorser,
) -> Bool {
  (every each in server.log { is_genuine(servers, site, liar, each) })
    and (every each in server.locks { is_genuine(servers, site, liar, each) })
    and every each in server.preparations {
      if each.cited is some(cited) { is_genuine(servers, site, liar, cited) }
    }
}

// Returns the seat of an honest server that backs both certificates.
spec fn common_backer(
  site: SiteId,
  liar: Seat,
  one: Certificate<Vote>,
  other: Certificate<Vote>,
) -> Int {
  require one.speaks_for(site), other.speaks_for(site)
  claim 0 <= result < 4 and result != liar
  claim one.is_backed_by(site, result) and other.is_backed_by(site, result)

  for seat in 0..3 {
    if seat != liar and one.is_backed_by(site, seat) and other.is_backed_by(site, seat) {
      return seat
    }
  }

  3
}

// Whatever three servers prepare in or after the round of a decision is the decided step.
proof fn decision_stands(
  servers: [Endorser],
  site: SiteId,
  liar: Seat,
  decided: Certificate<Vote>,
  prepared: Certificate<Vote>,
) {
  require is_site(servers, site, liar)
  require is_genuine(servers, site, liar, decided), is_genuine(servers, site, liar, prepared)
  require attests(decided, site, :confirm, decided.statement.number)
  require attests(prepared, site, :prepare, decided.statement.number)
  require prepared.statement.round >= decided.statement.round
  decreases prepared.statement.round
  claim prepared.statement.step == decided.statement.step

  witness = servers[common_backer(site, liar, decided, prepared)]
  if witness.locks.first_where(each => is_same_choice(each.statement, decided.statement))
      is some(lock) {
    if prepared.statement.round == decided.statement.round {
      prove has_cast(servers[common_backer(site, liar, lock, prepared)], lock.statement)
    } else {
      if witness.preparations.first_where(each => is_same_choice(each.vote, prepared.statement))
          is some(preparation) {
        if preparation.cited is some(cited) { decision_stands(servers, site, liar, decided, cited) }
      }
    }
  }
}

proof fn confirmations_agree(
  servers: [Endorser],
  site: SiteId,
  liar: Seat,
  one: Certificate<Vote>,
  other: Certificate<Vote>,
) {
  require is_site(servers, site, liar)
  require is_genuine(servers, site, liar, one), is_genuine(servers, site, liar, other)
  require attests(one, site, :confirm, one.statement.number),
    attests(other, site, :confirm, one.statement.number)
  claim one.statement.step == other.statement.step

  (earlier, later) = if one.statement.round <= other.statement.round {
    (one, other)
  } else {
    (other, one)
  }

  witness = servers[common_backer(site, liar, later, later)]
  if witness.locks.first_where(each => is_same_choice(each.statement, later.statement))
      is some(lock) {
    decision_stands(servers, site, liar, earlier, lock)
  }
}
