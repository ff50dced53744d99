// The rules that hold of a whole run, from the servers' votes to the answers that clients believe.
//
// Nothing here is built. It joins what's proved of each layer: a site's honest servers take the
// same steps (endorser.stet), so they're copies of one voter (replica.stet), which tells the truth
// (voter.stet), and truthful voters agree (paxos.stet).
part proofs/safety

import ./diary { HoldLength, Reply, gives, gives_at, moment_of, sent_at }
import ./endorsement { Certificate }
import ./endorser { Endorser, is_site }
import ./paxos { Decision, Member, Proposal, has_no_repeats, order_of }
import ./replica { Snapshot, replay }
import ./request { Entry }
import ./roster { Seat, ServerId, SiteCount, SiteId }
import ./server { Server }
import ./site { Dispatch, Step }
import ./voter { Message, Voter, is_true_of }

// A run as it stands at some moment, after any losses, delays, repeats, cuts and outages.
pub spec data Run { site_count: SiteCount, hold_length: HoldLength, sites: List<SiteRun> }

pub spec data SiteRun {
  servers: [Server; 4],
  liar: Seat,  // Nothing is assumed of this server. If the site has no liar, it's any one of them.
  // When an honest server first took each step, by any count that puts causes before effects.
  taken_at: List<Size>,
}

pub spec fn Run.is_honest(self, id: ServerId) -> Bool {
  id.site < @sites.size and id.seat != @sites[id.site].liar
}

pub spec fn Run.server(self, id: ServerId) -> Server {
  require id.site < @sites.size

  @sites[id.site].servers[id.seat]
}

spec fn Run.taken_at(self, site: Int, step: Int) -> Int {
  @sites.get(site)?.taken_at.get(step) else 0
}

spec fn SiteRun.endorsers(self) -> [Endorser] { @servers[..].map(each => each.agreement.endorser) }

// All that's taken as given: each server has its own key, and endorsements can't be forged.
pub spec fn Run.is_unforged(self) -> Bool {
  @sites.size == @site_count and every site, each in @sites {
    is_site(each.endorsers(), site, each.liar)
      and (every step in 1..each.taken_at.size { each.taken_at[step - 1] <= each.taken_at[step] })
      and every seat in 0..4 {
        seat == each.liar or @is_unforged_at(site, each.servers[seat])
      }
  }
}

spec fn Run.is_unforged_at(self, site: Int, server: Server) -> Bool {
  server.replica.site.voter.member.site_count == @site_count
    and @sites.get(site) is some(own)
    and server.replica.steps.size <= own.taken_at.size
    and every number, step in server.replica.steps {
      every input in step.inputs {
        if input is :dispatch(certificate) {
          @was_endorsed_before(certificate, @taken_at(site, number))
        }
      }
    }
}

// Each of the sender's servers that backs the certificate is a liar, or had really endorsed it.
spec fn Run.was_endorsed_before(
  self,
  certificate: Certificate<Frozen<Dispatch>>,
  time: Int,
) -> Bool {
  dispatch = certificate.statement.value
  every seat in 0..4 {
    if certificate.is_backed_by(dispatch.from, seat) {
      @sites.get(dispatch.from) is some(sender)
        and (seat == sender.liar
          or (sender.servers[seat].replica.endorsed.has(dispatch)
            and @taken_at(dispatch.from, dispatch.step) < time))
    }
  }
}

// The rules below would say nothing if no run met that condition, so this shows that a new one
// does.
pub proof fn new_run_is_unforged(run: Run) {
  require run.sites.size == run.site_count
  require every site, each in run.sites {
    each.taken_at.size == 0 and every server in each.servers {
      server.id().site == site
        and identical(server, Server(server.replica.key, run.site_count, run.hold_length))
    }
  }

  claim run.is_unforged() and run.is_at(0s)
}

// The requests that a server has committed, in order, with their times.
pub spec fn Run.order_at(self, id: ServerId) -> [Entry] {
  require id.site < @sites.size

  order_of(@server(id).decisions())
}

// A site votes as one: if it has a certificate for a dispatch, then that's what each of its honest
// servers endorses for that step and destination, once it gets that far, and it endorses no other.
pub proof fn site_votes_as_one(
  run: Run,
  certificate: Certificate<Frozen<Dispatch>>,
  time: Int,
  id: ServerId,
) {
  require run.is_unforged(), run.was_endorsed_before(certificate, time)
  require certificate.speaks_for(id.site), certificate.statement.from == id.site
  require run.is_honest(id), certificate.statement.step < run.server(id).replica.steps.size
  claim run.server(id).replica.endorsed.has(certificate.statement.value)
  claim every each in run.server(id).replica.endorsed {
    if each.step == certificate.statement.step and each.to == certificate.statement.to {
      each == certificate.statement.value
    }
  }

  certified_dispatch_was_sent(run, certificate, time)
  shares_the_snapshot(run, id, certificate.statement.step + 1)
  replica.last_step_is_faithful(
    id.site,
    run.site_count,
    run.server(id).replica.steps[..certificate.statement.step + 1],
  )
}

// With at most one liar per site, honest servers never commit different requests at one position,
// or give one different times.
pub proof fn honest_servers_agree(run: Run, one: ServerId, other: ServerId, position: Int) {
  require run.is_unforged(), run.is_honest(one), run.is_honest(other)
  require 0 <= position < run.order_at(one).size, position < run.order_at(other).size
  claim run.order_at(one)[position] == run.order_at(other)[position]

  voters_are_honest(run)
  log_is_genuine(run, one)
  log_is_genuine(run, other)
  (first, second) = (member_of(run.server(one)), member_of(run.server(other)))
  if first.log.size <= second.log.size {
    paxos.orders_agree(run.members(), first, second)
  } else {
    paxos.orders_agree(run.members(), second, first)
  }
}

// With at most one liar per site, no honest server commits a request twice.
pub proof fn nothing_is_committed_twice(run: Run, id: ServerId) {
  require run.is_unforged(), run.is_honest(id)
  claim has_no_repeats(run.order_at(id).map(each => each.request))

  voters_are_honest(run)
  log_is_genuine(run, id)
  paxos.order_has_no_repeats(run.members(), member_of(run.server(id)))
}

spec fn Run.has_accepted(self, site: Int, proposal: Proposal) -> Bool {
  @sites.get(site) is some(each) and any seat in 0..4 {
    seat != each.liar and member_of(each.servers[seat]).accepted.has(proposal)
  }
}

// A minority commits nothing: whatever an honest server commits, honest servers in a majority of
// the sites have accepted.
pub proof fn commits_need_a_majority(run: Run, id: ServerId, decision: Decision) {
  require run.is_unforged(), run.is_honest(id), run.server(id).decisions().has(decision)
  claim range_list(0, run.site_count).count(site => run.has_accepted(site, decision.proposal)) * 2
    > run.site_count

  voters_are_honest(run)
  log_is_genuine(run, id)
  prove every site in 0..run.site_count {
    if paxos.has_accepted(decision, site) { run.has_accepted(site, decision.proposal) }
  } by {
    paxos.acceptance_is_real(run.members(), decision, site)
    prove run.members()[site] == member_of(run.sites[site].front())
  }
}

// True of a certificate that a client has believed. `Client.hear` proves that it speaks for a site.
// As for a dispatch, it's taken as given that each honest server that backs it really endorsed it.
// Such a server was started with the run's length of a hold.
pub spec fn Run.has_certified(self, site: SiteId, certificate: Certificate<Reply>) -> Bool {
  certificate.speaks_for(site) and @sites.get(site) is some(each) and every seat in 0..4 {
    if seat != each.liar and certificate.is_backed_by(site, seat) {
      each.servers[seat].clerk.endorsed.has(certificate.statement)
        and each.servers[seat].clerk.diary.hold_length == @hold_length
    }
  }
}

// With at most one liar per site, a client believes no answer until an honest server has committed
// its request.
pub proof fn believed_answers_are_committed(
  run: Run,
  site: SiteId,
  certificate: Certificate<Reply>,
) {
  require run.has_certified(site, certificate)
  claim any id: ServerId {
    run.is_honest(id) and gives(run.order_at(id), run.hold_length, certificate.statement)
  }

  backer_has_committed(run, site, certificate)
}

// And it believes only the answer that the committed order gives that request, at any honest
// server.
pub proof fn believed_answers_are_true(
  run: Run,
  site: SiteId,
  certificate: Certificate<Reply>,
  id: ServerId,
  position: Int,
) {
  require run.is_unforged(), run.has_certified(site, certificate), run.is_honest(id)
  require 0 <= position < run.order_at(id).size
  require run.order_at(id)[position].request == certificate.statement.request
  claim gives_at(run.order_at(id), run.hold_length, position, certificate.statement)

  backer_has_committed(run, site, certificate)
  answers_agree(run, honest_backer(run, site, certificate), id, position, certificate.statement)
}

// True if this is a later moment of the same run. Server's claims show that no commit is taken
// back.
pub spec fn Run.continues(self, earlier: Run) -> Bool {
  @hold_length == earlier.hold_length and every id: ServerId {
    if earlier.is_honest(id) {
      @is_honest(id) and earlier.server(id).decisions().is_prefix_of(@server(id).decisions())
    }
  }
}

// A request that's sent after another was answered comes after it in every honest server's order,
// so its answer shows that one's effect. Until it was sent, no server could have committed it.
pub proof fn later_requests_see_the_effect(
  earlier: Run,
  site: SiteId,
  certificate: Certificate<Reply>,
  run: Run,
  id: ServerId,
  position: Int,
) {
  require earlier.has_certified(site, certificate), run.continues(earlier)
  require run.is_unforged(), run.is_honest(id), 0 <= position < run.order_at(id).size
  require every other: ServerId {
    if earlier.is_honest(other) {
      every each in earlier.order_at(other) { each.request != run.order_at(id)[position].request }
    }
  }

  claim gives(run.order_at(id)[..position], run.hold_length, certificate.statement)

  backer = honest_backer(earlier, site, certificate)
  backer_has_committed(earlier, site, certificate)
  paxos.order_continues(earlier.server(backer).decisions(), run.server(backer).decisions())
  orders_match(run, backer, id)

  // All that the backer had committed when it answered comes before the later request.
  prove earlier.order_at(backer).size <= position
  diary.answer_stands(
    earlier.order_at(backer),
    run.order_at(id)[..position],
    run.hold_length,
    certificate.statement,
  )
}

// True if the run stands like this at the time `now`. It's taken as given that no honest server's
// clock is ahead of that, and that no request is committed before the time of its first sending.
pub spec fn Run.is_at(self, now: Duration) -> Bool {
  now >= 0s and every id: ServerId {
    if @is_honest(id) {
      @server(id).agreement.clock <= now
        and every entry in @order_at(id) { sent_at(entry.request) <= now }
    }
  }
}

// With at most one liar per site, a request is taken up after it's first sent, and before any
// honest server has committed it. So that's before it's answered.
pub proof fn requests_are_taken_up_in_time(run: Run, now: Duration, id: ServerId, position: Int) {
  require run.is_unforged(), run.is_at(now), run.is_honest(id)
  require 0 <= position < run.order_at(id).size
  claim sent_at(run.order_at(id)[position].request)
    <= moment_of(run.order_at(id)[..position + 1])
    <= now

  order_is_past(run, now, id)
}

// `believed_answers_are_true` shows this of each answer that a client believes.
pub spec fn Run.has_answered(self, id: ServerId, position: Int, reply: Reply) -> Bool {
  id.site < @sites.size and gives_at(@order_at(id), @hold_length, position, reply)
}

// With at most one liar per site, a booking never lapses, and a hold stands for its whole length
// from when it was first sent: any later request that has been committed by then finds it.
pub proof fn holds_and_bookings_stand(
  run: Run,
  now: Duration,
  id: ServerId,
  first: Int,
  grant: Reply,
  last: Int,
  reply: Reply,
) {
  require run.is_unforged(), run.is_at(now), run.is_honest(id), first < last
  require run.has_answered(id, first, grant), run.has_answered(id, last, reply)
  require diary.is_same_appointment(grant.request, reply.request)
  require not diary.is_cancelled_in(run.order_at(id)[first + 1..last], grant.request)
  require grant.answer is :booked
    or (grant.answer is :on_hold and now - sent_at(grant.request) < run.hold_length)
  claim diary.finds_standing(reply, grant.request)

  requests_are_taken_up_in_time(run, now, id, last)
  diary.grant_stands(run.order_at(id), run.hold_length, first, grant, last, reply)
}

// With at most one liar per site, a request that's first sent more than a hold's length after that
// hold was answered finds the appointment free, unless it has been granted again.
pub proof fn late_requests_find_no_hold(
  earlier: Run,
  answered_at: Duration,
  site: SiteId,
  grant: Certificate<Reply>,
  run: Run,
  id: ServerId,
  first: Int,
  last: Int,
  reply: Reply,
) {
  require earlier.is_unforged(), earlier.is_at(answered_at), earlier.has_certified(site, grant)
  require run.continues(earlier), run.is_unforged(), run.is_honest(id), first < last
  require run.has_answered(id, first, grant.statement), run.has_answered(id, last, reply)
  require diary.is_same_appointment(grant.statement.request, reply.request)
  require grant.statement.answer is :on_hold, sent_at(reply.request) - answered_at > run.hold_length
  require not diary.is_granted_again(run.order_at(id), run.hold_length, first, last)
  claim diary.finds_free(reply)

  answer_comes_after_its_moment(earlier, answered_at, site, grant, run, id, first)
  diary.hold_lapses(run.order_at(id), run.hold_length, first, grant.statement, last, reply)
}
