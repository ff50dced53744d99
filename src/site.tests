import ./fixtures { certified, key }

// The dispatch in which site 0 of three asks this site for a promise.
fn campaign(to: SiteId) -> Frozen<Dispatch> {
  var first = Site(0, 3)
  said = first.take_step(Step { time: 0s, inputs: [] })
  Frozen.of(said.first_where(each => each.to == to) else panic("no campaign"))
}

fn certified_campaign(to: SiteId) -> Input { :dispatch(certified(campaign(to), [0, 2, 3])) }

test "a certified campaign gets a promise" {
  var site = Site(1, 3)
  replies = site.take_step(Step { time: 0s, inputs: [certified_campaign(1)] })
  expect replies is [Dispatch { from: 1, to: 0, step: 0, messages: [:promise(_)] }]
}

test "a forged campaign is ignored, and doesn't use up the real one's id" {
  var padded = certified(campaign(1), [0, 2])
  padded.endorsements.push(each(key(0, 2), key(1, 3), key(2, 3)).endorse(campaign(1)))
  forged = Input.dispatch(padded)
  var site = Site(1, 3)
  expect site.take_step(Step { time: 0s, inputs: [forged] }).is_empty()
  expect not site.has_seen(forged.id())
}

test "a dispatch for another site is ignored" {
  var site = Site(1, 3)
  expect site.take_step(Step { time: 0s, inputs: [certified_campaign(2)] }).is_empty()
}

test "a replayed dispatch doesn't put off an election" {
  input = certified_campaign(1)
  var site = Site(1, 3)
  _ = site.take_step(Step { time: 0s, inputs: [input] })
  deadline = site.voter.deadline()
  _ = site.take_step(Step { time: 1s, inputs: [input] })
  expect site.voter.deadline() == deadline
}

test "a step from the past doesn't bring on an election" {
  var site = Site(1, 3)
  _ = site.take_step(Step { time: 1s, inputs: [] })
  _ = site.take_step(Step { time: 0s, inputs: [certified_campaign(1)] })

  // Site 2 waits 1.8s for a leader, and it heard from one no earlier than 1s.
  expect site.take_step(Step { time: 2799ms, inputs: [] }).is_empty()
  expect site.take_step(Step { time: 2800ms, inputs: [] })
    is [Dispatch { messages: [:campaign(_, _)], .. }, _]
}
