import ./fixtures { certified, key, step_at, vote_for }

test "a server prepares one step in a round" {
  var endorser = Endorser(key(0, 0))
  expect endorser.prepare(0, step_at(1s), none) is not none
  expect endorser.prepare(0, step_at(2s), none) is none
  expect endorser.prepare(1, step_at(2s), none) is not none
}

test "a lock gives way only to later preparations of the other step" {
  var endorser = Endorser(key(0, 0))
  expect endorser.confirm(certified(vote_for(:prepare, 1, 1s))) is not none

  weak: Certificate<Vote>? = each(
    none,
    certified(vote_for(:prepare, 0, 2s)),
    certified(vote_for(:prepare, 2, 3s)),
    certified(vote_for(:prepare, 2, 2s), [1, 2, 2]),
    certified(vote_for(:prepare, 3, 2s)),
  )
  expect endorser.prepare(3, step_at(2s), weak) is none
  expect endorser.prepare(3, step_at(2s), certified(vote_for(:prepare, 2, 2s))) is not none
  expect endorser.prepare(4, step_at(1s), none) is not none
}

test "a server doesn't confirm a round that it has left" {
  var endorser = Endorser(key(0, 0))
  expect endorser.prepare(1, step_at(2s), none) is not none
  expect endorser.confirm(certified(vote_for(:prepare, 0, 1s))) is none
}

test "a server confirms a later round, whose offer it missed" {
  var endorser = Endorser(key(0, 0))
  expect endorser.prepare(0, step_at(1s), none) is not none
  expect endorser.confirm(certified(vote_for(:prepare, 1, 2s))) is not none
}

test "only three confirmations of the next step decide it" {
  var endorser = Endorser(key(0, 0))
  expect not endorser.decide(certified(vote_for(:prepare, 0, 1s)))
  expect not endorser.decide(certified(vote_for(:confirm, 0, 1s), [1, 2]))
  expect endorser.decide(certified(vote_for(:confirm, 0, 1s)))
  expect not endorser.decide(certified(vote_for(:confirm, 0, 1s)))
}
