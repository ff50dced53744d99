import ./diary { Answer }
import ./fixtures { by_ann, step_at }
import ./paxos { Ballot, Batch, Member }

const one = ServerId { site: 0, seat: 0 }
const peer = ServerId { site: 0, seat: 1 }
const distant = ServerId { site: 1, seat: 0 }

// Each of its requests books the same appointment.
fn decision(numbers: [Size], time: Duration = 0s) -> Decision {
  var member = Member(0, 1)
  ballot = Ballot { number: 1, leader: 0 }
  promise = member.promise(ballot) else panic("no promise")
  batch = Batch { time, requests: numbers.map(number => by_ann(number, :book)) }
  Decision {
    proposal: member.propose(ballot, [promise], batch) else panic("no proposal"),
    acceptances: [],
  }
}

// An audit of two sites, which have both accepted each of these batches.
fn audit_after(batches: [List<Size>]) -> Audit {
  var audit = Audit(2, 10s)
  for batch in batches {
    for server in [one, distant] { audit.note_acceptance(server, decision(batch).proposal) }
  }

  audit
}

test "it notices different requests at one position" {
  var audit = audit_after([[7, 8], [7], [9]])
  audit.check_decision(one, decision([7, 8]), 1s)
  audit.check_decision(distant, decision([7]), 2s)
  expect audit.order.map(each => (each.request.number, each.at)) == [(7, 1s), (8, 1s)]
  expect audit.check_decision(distant, decision([9]), 3s) fails :different_requests(1, _, _)
}

test "it notices a request that's committed twice" {
  var audit = audit_after([[7], [8, 7]])
  audit.check_decision(one, decision([7]), 1s)
  expect audit.check_decision(one, decision([8, 7]), 2s) fails :committed_twice(_)
}

test "it notices a commit that only half of the sites have accepted" {
  var audit = Audit(2, 10s)
  for server in [one, peer] { audit.note_acceptance(server, decision([7]).proposal) }
  audit.note_acceptance(distant, decision([8]).proposal)
  expect audit.check_decision(one, decision([7]), 1s) fails :no_majority(_, _)
  expect audit.order.is_empty()
}

test "it lists the sites that really accepted a request, if the decision names others" {
  var audit = audit_after([[7]]), stranger = Member(2, 3)
  real = decision([7])
  forged = stranger.accept(real.proposal) else panic("not accepted")
  audit.check_decision(one, Decision { ..real, acceptances: [forged] }, 1s)
  expect audit.order is [only] and only.accepted_by == [0, 1]
}

test "it notices different steps within a site" {
  var audit = Audit(2, 10s)
  audit.check_step(one, step_at(1s))
  audit.check_step(distant, step_at(2s))
  expect audit.check_step(peer, step_at(2s)) fails :different_steps(0, _, _)
}

fn reply(number: Size, answer: Answer) -> Reply { Reply { request: by_ann(number, :book), answer } }

test "it notices an answer that isn't the one that the order gives" {
  var audit = audit_after([[7, 8]])
  audit.check_decision(one, decision([7, 8]), 1s)
  audit.check_answer(reply(7, :booked), 1s)
  audit.check_answer(reply(8, :taken_by("ann")), 1s)
  expect audit.check_answer(reply(8, each(:booked, :taken_by("bob"))), 1s) fails :wrong_answer(_)
}

test "it notices at once an answer to a request that no majority has accepted" {
  var audit = audit_after([[8]])
  audit.note_acceptance(one, decision([7]).proposal)
  expect audit.check_answer(reply(7, :booked), 1s) fails :wrong_answer(_)
}

test "an answer that outruns the honest servers is judged when one of them commits its request" {
  var right = audit_after([[7]]), wrong = audit_after([[7]])
  right.check_answer(reply(7, :booked), 1s)
  right.check_decision(one, decision([7]), 1s)
  right.check_end()

  wrong.check_answer(reply(7, :taken_by("ann")), 1s)
  expect wrong.check_decision(one, decision([7]), 1s) fails :wrong_answer(_)
}

test "an answer is wrong if no honest server ever commits its request" {
  var audit = audit_after([[7]])
  audit.check_answer(reply(7, :booked), 1s)
  expect audit.check_end() fails :wrong_answer(_)
}

test "it notices a request that's taken up after it was committed, or after it was answered" {
  timed = decision([7], 2s)
  var audit = Audit(1, 10s)
  audit.note_acceptance(one, timed.proposal)
  var on_time = copy audit, answered = copy audit

  on_time.check_decision(one, timed, 2s)
  expect audit.check_decision(one, timed, 2s - 1us) fails :future_time(_)
  answered.check_answer(reply(7, :booked), 1s)
  expect answered.check_decision(one, timed, 3s) fails :future_time(_)
}
