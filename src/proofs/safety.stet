// Why each site is one honest voter. Its honest servers are all somewhere along one list of steps,
// so the one that's furthest along stands for the site.
part of safety

spec fn member_of(server: Server) -> Member { server.replica.site.voter.member }

// The seat of the honest server that has taken the most steps.
spec fn SiteRun.front_seat(self) -> Int {
  claim 0 <= result < 4 and result != @liar
  claim every seat in 0..4 {
    seat == @liar or @servers[seat].replica.steps.size <= @servers[result].replica.steps.size
  }

  var front = if @liar == 0 { 1 } else { 0 }
  for seat in 0..4 {
    if seat != @liar and @servers[seat].replica.steps.size > @servers[front].replica.steps.size {
      front = seat
    }
  }

  front
}

spec fn SiteRun.front(self) -> Server { @servers[@front_seat()] }

spec fn Run.members(self) -> [Member] { @sites.map(each => member_of(each.front())) }

// True if the site that the message names really did what it says.
spec fn is_sound(members: [Member], message: Message) -> Bool {
  match message {
    :promise(promise) => paxos.was_promised(members, promise)
    :propose(proposal) => paxos.was_proposed(members, proposal)
    :accept(acceptance) => paxos.was_accepted(members, acceptance)
    :decided(decision) => paxos.is_genuine(members, decision)
    :forward(_) | :campaign(_, _) | :heartbeat(_, _) | :fetch(_) => true
    :roll_call(_) | :present(_) => true
  }
}

// True if the voter is its site's at some earlier step, and has heard nothing false.
spec fn is_well_informed(members: [Member], voter: Voter) -> Bool {
  voter.member.site < members.size
    and members[voter.member.site].continues(voter.member)
    and every message in voter.heard { is_sound(members, message) }
}

proof fn informed_voter_is_sound(members: [Member], voter: Voter) {
  require is_well_informed(members, voter)
  claim paxos.has_genuine_inputs(members, voter.member)
  claim every decision in voter.member.log { paxos.is_genuine(members, decision) }
}

proof fn informed_voter_tells_the_truth(members: [Member], voter: Voter, message: Message) {
  require is_well_informed(members, voter), is_true_of(voter.member, message)
  claim is_sound(members, message)

  informed_voter_is_sound(members, voter)
}

proof fn follows_the_front(run: Run, id: ServerId) {
  require run.is_unforged(), run.is_honest(id)
  claim run.server(id).replica.site.id == id.site
  claim member_of(run.server(id)).site_count == run.site_count
  claim run.server(id).replica.steps.is_prefix_of(run.sites[id.site].front().replica.steps)

  site = run.sites[id.site]
  prove every number, step in run.server(id).replica.steps {
    step == site.front().replica.steps[number]
  } by {
    endorser.steps_agree(site.endorsers(), id.site, site.liar, id.seat, site.front_seat(), number)
  }
}

// What the site's one voter was, and said, just after this many steps.
spec fn Run.snapshot(self, site: SiteId, steps: Int) -> Snapshot? {
  all = (try @sites.get(site)).front().replica.steps
  if 0 <= steps <= all.size { replay(site, @site_count, all[..steps]) } else { none }
}

proof fn snapshot_is_in_the_past(run: Run, site: SiteId, steps: Int) {
  require run.is_unforged(), site < run.sites.size
  require 0 <= steps <= run.sites[site].front().replica.steps.size
  claim run.snapshot(site, steps) is some(snapshot)
    and run.members()[site].continues(snapshot.site.voter.member)
  claim run.members()[site].site == site and run.members()[site].site_count == run.site_count

  follows_the_front(run, ServerId { site, seat: run.sites[site].front_seat() })
  replica.replay_continues(site, run.site_count, run.sites[site].front().replica.steps, steps)
}

// Three endorsements include an honest server's, which took the step that the dispatch came of.
proof fn certified_dispatch_was_sent(
  run: Run,
  certificate: Certificate<Frozen<Dispatch>>,
  time: Int,
) {
  require run.is_unforged(), run.was_endorsed_before(certificate, time)
  require certificate.speaks_for(certificate.statement.from)
  claim run.taken_at(certificate.statement.from, certificate.statement.step) < time
  claim run.snapshot(certificate.statement.from, certificate.statement.step + 1) is some(snapshot)
    and snapshot.dispatches.has(certificate.statement.value)

  dispatch = certificate.statement.value
  if range_list(0, 4).first_where(
    seat => certificate.is_backed_by(dispatch.from, seat)
      and run.is_honest(ServerId { site: dispatch.from, seat })
  ) is some(seat) {
    shares_the_snapshot(run, ServerId { site: dispatch.from, seat }, dispatch.step + 1)
  }
}

proof fn shares_the_snapshot(run: Run, id: ServerId, steps: Int) {
  require run.is_unforged(), run.is_honest(id), 0 <= steps <= run.server(id).replica.steps.size
  claim run.server(id).replica.site.id == id.site
  claim member_of(run.server(id)).site_count == run.site_count
  claim identical(
    run.snapshot(id.site, steps),
    replay(id.site, run.site_count, run.server(id).replica.steps[..steps]),
  )

  follows_the_front(run, id)
}

// By induction on time: whatever a site hears was said earlier, by a site that had heard nothing
// false.
proof fn snapshot_is_well_informed(run: Run, site: SiteId, steps: Int) {
  require run.is_unforged(), site < run.sites.size
  require 0 <= steps <= run.sites[site].front().replica.steps.size
  decreases (run.taken_at(site, steps - 1), steps)
  claim run.snapshot(site, steps) is some(snapshot)
    and is_well_informed(run.members(), snapshot.site.voter)

  all = run.sites[site].front().replica.steps
  snapshot_is_in_the_past(run, site, steps)
  if steps == 0 { return }

  snapshot_is_well_informed(run, site, steps - 1)
  replica.last_step_is_faithful(site, run.site_count, all[..steps])
  prove every input in all[steps - 1].inputs {
    if input is :dispatch(certificate) and certificate.speaks_for(certificate.statement.from) {
      every message in certificate.statement.messages { is_sound(run.members(), message) }
    }
  } by {
    if input is :dispatch(certificate) {
      dispatch = certificate.statement.value
      certified_dispatch_was_sent(run, certificate, run.taken_at(site, steps - 1))
      snapshot_is_well_informed(run, dispatch.from, dispatch.step + 1)
      informed_snapshot_tells_the_truth(run, dispatch)
    }
  }
}

proof fn informed_snapshot_tells_the_truth(run: Run, dispatch: Dispatch) {
  require run.snapshot(dispatch.from, dispatch.step + 1) is some(snapshot)
    and snapshot.dispatches.has(dispatch)
    and is_well_informed(run.members(), snapshot.site.voter)
  claim every message in dispatch.messages { is_sound(run.members(), message) }

  if run.snapshot(dispatch.from, dispatch.step + 1) is some(snapshot) {
    prove every message in dispatch.messages { is_sound(run.members(), message) } by {
      informed_voter_tells_the_truth(run.members(), snapshot.site.voter, message)
    }
  }
}

proof fn log_is_genuine(run: Run, id: ServerId) {
  require run.is_unforged(), run.is_honest(id)
  claim member_of(run.server(id)).site_count == run.site_count
  claim member_of(run.server(id)).site == id.site
  claim paxos.has_genuine_inputs(run.members(), member_of(run.server(id)))
  claim every decision in member_of(run.server(id)).log {
    paxos.is_genuine(run.members(), decision)
  }

  own = run.server(id).replica
  follows_the_front(run, id)
  snapshot_is_well_informed(run, id.site, own.steps.size)
  informed_voter_is_sound(run.members(), own.site.voter)
}

// This is all that the proofs in paxos.stet take as given.
proof fn voters_are_honest(run: Run) {
  require run.is_unforged()
  claim paxos.is_federation(run.members())
  claim every member in run.members() {
    member.proposes_no_repeats()
      and every decision in member.log { paxos.is_genuine(run.members(), decision) }
  }

  prove every site, member in run.members() {
    member.site == site
      and member.site_count == run.site_count
      and paxos.has_genuine_inputs(run.members(), member)
      and member.proposes_no_repeats()
      and every decision in member.log { paxos.is_genuine(run.members(), decision) }
  } by {
    log_is_genuine(run, ServerId { site, seat: run.sites[site].front_seat() })
  }
}

// Three endorsements of an answer include an honest server's.
spec fn honest_backer(run: Run, site: SiteId, certificate: Certificate<Reply>) -> ServerId {
  require run.has_certified(site, certificate)
  claim result.site == site and run.is_honest(result)
  claim run.server(result).clerk.endorsed.has(certificate.statement)

  for seat in 0..3 {
    if seat != run.sites[site].liar and certificate.is_backed_by(site, seat) {
      return ServerId { site, seat }
    }
  }

  ServerId { site, seat: 3 }
}

proof fn backer_has_committed(run: Run, site: SiteId, certificate: Certificate<Reply>) {
  require run.has_certified(site, certificate)
  claim gives(
    run.order_at(honest_backer(run, site, certificate)),
    run.hold_length,
    certificate.statement,
  )

  server = run.server(honest_backer(run, site, certificate))
  paxos.order_continues(server.clerk.log, server.decisions())
  diary.answer_stands(
    order_of(server.clerk.log),
    order_of(server.decisions()),
    run.hold_length,
    certificate.statement,
  )
}

proof fn orders_match(run: Run, one: ServerId, other: ServerId) {
  require run.is_unforged(), run.is_honest(one), run.is_honest(other)
  claim every position in 0..min(run.order_at(one).size, run.order_at(other).size) {
    run.order_at(one)[position] == run.order_at(other)[position]
  } by {
    honest_servers_agree(run, one, other, position)
  }
}

// A request has just one position, and every honest server has the same requests before it.
proof fn answers_agree(run: Run, one: ServerId, other: ServerId, position: Int, reply: Reply) {
  require run.is_unforged(), run.is_honest(one), run.is_honest(other)
  require gives(run.order_at(one), run.hold_length, reply)
  require 0 <= position < run.order_at(other).size,
    run.order_at(other)[position].request == reply.request
  claim gives_at(run.order_at(other), run.hold_length, position, reply)

  orders_match(run, one, other)
  nothing_is_committed_twice(run, one)
}

proof fn site_clock_is_past(run: Run, now: Duration, site: SiteId) {
  require run.is_unforged(), run.is_at(now), site < run.sites.size
  claim run.members()[site].dated_nothing_after(now)

  own = run.sites[site]
  prove every seat, each in own.endorsers() {
    seat == own.liar or each.prepared_nothing_after(now)
  } by {
    prove seat == own.liar or run.server(ServerId { site, seat }).agreement.clock <= now
  }

  prove every number, step in own.front().replica.steps { step.time <= now } by {
    endorser.step_is_past(own.endorsers(), site, own.liar, own.front_seat(), number, now)
  }

  follows_the_front(run, ServerId { site, seat: own.front_seat() })
  replica.replay_is_past(site, run.site_count, own.front().replica.steps, now)
}

proof fn order_is_past(run: Run, now: Duration, id: ServerId) {
  require run.is_unforged(), run.is_at(now), run.is_honest(id)
  claim every entry in run.order_at(id) { entry.time <= now }

  voters_are_honest(run)
  log_is_genuine(run, id)
  prove every site, member in run.members() { member.dated_nothing_after(now) } by {
    site_clock_is_past(run, now, site)
  }

  prove every decision in run.server(id).decisions() { decision.proposal.batch.time <= now } by {
    paxos.proposal_is_past(run.members(), decision.proposal, now)
  }
}

// An honest backer had committed the request by then, at the one position that it ever has.
proof fn answer_comes_after_its_moment(
  earlier: Run,
  answered_at: Duration,
  site: SiteId,
  certificate: Certificate<Reply>,
  run: Run,
  id: ServerId,
  position: Int,
) {
  require earlier.is_unforged(),
    earlier.is_at(answered_at),
    earlier.has_certified(site, certificate)
  require run.continues(earlier), run.is_unforged(), run.is_honest(id)
  require run.has_answered(id, position, certificate.statement)
  claim moment_of(run.order_at(id)[..position + 1]) <= answered_at

  backer = honest_backer(earlier, site, certificate)
  backer_has_committed(earlier, site, certificate)
  paxos.order_continues(earlier.server(backer).decisions(), run.server(backer).decisions())
  orders_match(run, backer, id)
  nothing_is_committed_twice(run, id)
  requests_are_taken_up_in_time(earlier, answered_at, backer, position)
}
