import ./endorsement { Key }
import ./roster { Seat, ServerId }

// The dispatch in which site 0 of three asks this site for a promise.
fn campaign(to: SiteId) -> Dispatch {
  var first = Site(0, 3)
  first.take_step(Step { time: 0s, inputs: [] }).first_where(each => each.to == to)
    else panic("no campaign")
}

fn certified(dispatch: Dispatch, signers: [(SiteId, Seat)]) -> Input {
  statement = Frozen.of(dispatch)
  endorsements =
    signers.map(((site, seat)) => Key.issue(ServerId { site, seat }).endorse(statement))
  :dispatch(Certificate { statement, endorsements })
}

const three_of_its_own: List<(SiteId, Seat)> = [(0, 0), (0, 2), (0, 3)]

test "a certified campaign gets a promise" {
  var site = Site(1, 3)
  replies = site.take_step(Step { time: 0s, inputs: [certified(campaign(1), three_of_its_own)] })
  expect replies is [Dispatch { from: 1, to: 0, step: 0, messages: [:promise(_)] }]
}

test "a forged campaign is ignored, and doesn't use up the real one's id" {
  last_signer: (SiteId, Seat) = each((0, 2), (1, 3), (2, 3))
  forged = certified(campaign(1), [(0, 0), (0, 2), last_signer])
  var site = Site(1, 3)
  expect site.take_step(Step { time: 0s, inputs: [forged] }).is_empty()
  expect not site.has_seen(forged.id())
}

test "a dispatch for another site is ignored" {
  var site = Site(1, 3)
  expect site.take_step(Step { time: 0s, inputs: [certified(campaign(2), three_of_its_own)] })
    .is_empty()
}

test "a replayed dispatch doesn't put off an election" {
  input = certified(campaign(1), three_of_its_own)
  var site = Site(1, 3)
  _ = site.take_step(Step { time: 0s, inputs: [input] })
  deadline = site.voter.deadline()
  _ = site.take_step(Step { time: 1s, inputs: [input] })
  expect site.voter.deadline() == deadline
}

test "a step from the past doesn't bring on an election" {
  var site = Site(1, 3)
  _ = site.take_step(Step { time: 1s, inputs: [] })
  _ = site.take_step(Step { time: 0s, inputs: [certified(campaign(1), three_of_its_own)] })

  // Site 2 waits 1.8s for a leader, and it heard from one no earlier than 1s.
  expect site.take_step(Step { time: 2799ms, inputs: [] }).is_empty()
  expect site.take_step(Step { time: 2800ms, inputs: [] })
    is [Dispatch { messages: [:campaign(_, _)], .. }, _]
}
