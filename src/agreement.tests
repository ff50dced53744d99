import ./roster { ServerId }

// One site's servers. A message takes one tick, and a server offers a step whose time, in
// microseconds, is its seat.
type Bench { servers: List<Agreement>, now: Duration = 1ms, in_flight: List<(Seat, Outgoing)> = [] }

fn Bench.new() -> Bench {
  Bench { servers: seats[..].map(seat => Agreement(Key.issue(ServerId { site: 0, seat }))) }
}

// Each server has work until it has decided this many steps.
fn Bench.run(edit self, steps: Size, ticks: Size, is_lost: fn(Seat, Outgoing) -> Bool) {
  for _ in 0..ticks {
    for (from, each) in replace(edit @in_flight, []) {
      if not is_lost(from, each) { @servers[each.to].hear(from, each.message) }
    }

    for seat in seats {
      edit server = @servers[seat]
      _ = server.check_timer(@now)
      server.advance(@now, server.number() < steps, () => Step { time: 1us * seat, inputs: [] })
      for each in server.take_outbox() { @in_flight.push((seat, each)) }
    }

    @now += 1ms
  }
}

// The seats whose steps this server decided on.
fn Bench.authors(self, seat: Seat) -> List<Int> {
  @servers[seat].endorser.log.map(each => each.statement.step.time.micros())
}

test "the lead passes from seat to seat" {
  var bench = Bench()
  bench.run(5, 50, (_, _) => false)
  expect seats.all(seat => bench.authors(seat) == [0, 1, 2, 3, 0])
}

test "three servers carry on without the fourth, which then catches up" {
  var bench = Bench()
  bench.run(4, 60, (from, each) => from == 1 or each.to == 1)
  expect bench.authors(0) == [0, 2, 2, 3]
  expect bench.authors(1).is_empty()

  bench.run(4, 60, (_, _) => false)
  expect bench.authors(1) == [0, 2, 2, 3]
}

test "a server that's far behind catches up a page at a time" {
  var bench = Bench()
  bench.run(300, 3000, (from, each) => from == 1 or each.to == 1)
  expect bench.authors(0).size == 300

  bench.run(300, 400, (_, each) => {
    if each.message is :decided(page) { expect page.size <= 256 }
    false
  })

  expect bench.authors(1) == bench.authors(0)
}

test "a lost vote is sent again, and doesn't cost a round" {
  var bench = Bench()
  bench.run(1, 4, (from, each) => from == 3 or each.message is :vote(_))
  bench.run(1, 8, (from, _) => from == 3)
  expect bench.servers[0].endorser.log is [only] and only.statement.round == 0
}

test "two servers decide nothing" {
  var bench = Bench()
  bench.run(1, 200, (from, each) => from / 2 != each.to / 2)
  expect seats.all(seat => bench.authors(seat).is_empty())
}

test "the next leader offers the step that the servers are locked on" {
  var bench = Bench()
  bench.run(
    1,
    60,
    (_, each) => each.message is :vote(vote)
      and vote.statement is Vote { phase: :confirm, round: 0, .. },
  )
  expect seats.all(seat => bench.authors(seat) == [0])
  expect bench.servers[2].endorser.log[0].statement.round == 1
}

test "one server's complaint moves nobody" {
  var bench = Bench()
  for seat in 0..3 {
    bench.servers[seat].hear(3, :complain(Complaint { number: 0, round: 6, lock: none }))
  }

  bench.run(1, 8, (_, _) => false)
  expect bench.authors(1) == [0]
}

test "a liar can't displace another server's vote by replaying an old one" {
  step = Frozen.of(Step { time: 0s, inputs: [] })
  keys = seats[..].map(seat => Key.issue(ServerId { site: 0, seat }))
  vote = Vote { phase: :confirm, number: 0, round: 1, step }

  var server = Agreement(keys[3])
  server.hear(0, :vote(keys[0].endorse(vote)))
  server.hear(1, :vote(keys[0].endorse(Vote { ..vote, round: 0 })))
  for seat in 1..3 { server.hear(seat, :vote(keys[seat].endorse(vote))) }
  server.advance(1s, false, () => panic("it isn't the leader"))
  expect server.number() == 1
}

test "a step from the future gets no vote" {
  var server = Agreement(Key.issue(ServerId { site: 0, seat: 1 }))
  step = Frozen.of(Step { time: 1h, inputs: [] })
  server.hear(0, :offer(Offer { number: 0, round: 0, step, grounds: none }))
  server.advance(1s, false, () => panic("it isn't the leader"))
  expect server.take_outbox().is_empty()
}

test "whatever is lost at first, all four end with the same steps" (losses: List<Bool>) {
  var bench = Bench(), sent = 0
  bench.run(3, 100, (_, _) => {
    sent += 1
    losses.size > 0 and losses[sent % losses.size]
  })

  bench.run(3, 300, (_, _) => false)
  expect bench.authors(0).size == 3
  expect seats.all(seat => bench.authors(seat) == bench.authors(0))
}
