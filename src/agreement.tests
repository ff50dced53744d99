import ./endorser { Phase }
import ./fixtures { certified, key, vote_for }

// One site's servers. A message takes one tick, and a server offers a step whose time, in
// microseconds, is its seat.
type Bench { servers: List<Agreement>, now: Duration = 1ms, in_flight: List<(Seat, Outgoing)> = [] }

fn Bench.new() -> Bench {
  Bench { servers: seats[..].map(seat => Agreement(key(0, seat))) }
}

// Each server has work until it has decided this many steps.
fn Bench.run(edit self, steps: Size, ticks: Size, is_lost: fn(Seat, Outgoing) -> Bool) {
  for _ in 0..ticks {
    for (from, each) in replace(edit @in_flight, []) {
      if not is_lost(from, each) { @servers[each.to].hear(from, each.message) }
    }

    for seat in seats {
      edit server = @servers[seat]
      _ = server.check_timer(@now)
      server.advance(@now, server.number() < steps, () => Step { time: 1us * seat, inputs: [] })
      for each in server.take_outbox() { @in_flight.push((seat, each)) }
    }

    @now += 1ms
  }
}

// The seats whose steps this server decided on.
fn Bench.authors(self, seat: Seat) -> List<Int> {
  @servers[seat].endorser.log.map(each => each.statement.step.time.micros())
}

test "the lead passes from seat to seat" {
  var bench = Bench()
  bench.run(5, 50, (_, _) => false)
  expect seats.all(seat => bench.authors(seat) == [0, 1, 2, 3, 0])
}

test "three servers carry on without the fourth, which then catches up" {
  var bench = Bench()
  bench.run(4, 60, (from, each) => from == 1 or each.to == 1)
  expect bench.authors(0) == [0, 2, 2, 3]
  expect bench.authors(1).is_empty()

  bench.run(4, 60, (_, _) => false)
  expect bench.authors(1) == [0, 2, 2, 3]
}

test "a server that's far behind catches up a page at a time" {
  var bench = Bench()
  bench.run(300, 3000, (from, each) => from == 1 or each.to == 1)
  expect bench.authors(0).size == 300

  bench.run(300, 400, (_, each) => {
    if each.message is :decided(page) { expect page.size <= 256 }
    false
  })

  expect bench.authors(1) == bench.authors(0)
}

// The confirmations of a site's first steps.
fn history(steps: Size) -> List<Certificate<Vote>> {
  List.filled_by(steps, number => certified(Vote { ..vote_for(:confirm, 0, 0s), number }, [
    0, 2, 3,
  ]))
}

fn time_to_catch_up(steps: Size) -> Duration {
  var bench = Bench()
  bench.servers[0].hear(2, :decided(history(steps)))
  while bench.servers[1].number() < steps {
    bench.run(steps, 1, (from, each) => from > 1 or each.to > 1)
  }

  bench.now
}

// So no absence that a run can hold takes seconds to make up.
test "missing twice as many steps costs a server at most one more tick and round trip" {
  steps = each(300, 1000, 4000, 10_000)
  expect time_to_catch_up(2 * steps) <= time_to_catch_up(steps) + base_tick + 2ms
}

test "whatever a liar complains of, it gets a page each time, and the log at most twice besides" (
  numbers: List<u16>,
) {
  var server = Agreement(key(0, 0))
  server.hear(2, :decided(history(2000)))
  for number in numbers + numbers {
    server.hear(1, :complain(Complaint { number: number % 2100, round: 0, lock: none }))
  }

  pages =
    server.take_outbox().map(each => if each.message is :decided(page) { page.size } else { 0 })
  expect pages.sum(size => max(size - 256, 0)) <= 2 * 2000
}

test "however many rounds have failed, three servers decide a step within 5 s" {
  var bench = Bench()
  (down, failed_rounds) = (each(0..4), each(1, 2, 1000))
  for seat in seats {
    edit server = bench.servers[seat]
    server.attempt = Attempt { round: failed_rounds, backoff: 1_000_000 }
    server.attempt.wanted[seat] = failed_rounds + 1
    server.start_timer(0s)
  }

  bench.run(1, 5000, (from, each) => from == down or each.to == down)
  expect seats.all(seat => seat == down or bench.servers[seat].number() == 1)
}

test "a lost vote is sent again, and doesn't cost a round" {
  var bench = Bench()
  bench.run(1, 4, (from, each) => from == 3 or each.message is :vote(_))
  bench.run(1, 8, (from, _) => from == 3)
  expect bench.servers[0].endorser.log is [only] and only.statement.round == 0
}

test "two servers decide nothing" {
  var bench = Bench()
  bench.run(1, 200, (from, each) => from / 2 != each.to / 2)
  expect seats.all(seat => bench.authors(seat).is_empty())
}

test "the next leader offers the step that the servers are locked on" {
  var bench = Bench()
  bench.run(
    1,
    60,
    (_, each) => each.message is :vote(vote)
      and vote.statement is Vote { phase: :confirm, round: 0, .. },
  )
  expect seats.all(seat => bench.authors(seat) == [0])
  expect bench.servers[2].endorser.log[0].statement.round == 1
}

test "the next leader offers the latest true lock that's reported, and no forged one" {
  latest = certified(vote_for(:prepare, 2, 2us), [0, 2, 3])
  other = each(
    certified(vote_for(:prepare, 1, 3us), [0, 2, 3]),
    certified(vote_for(:prepare, 4, 3us), [2, 3, 3]),
    certified(vote_for(:confirm, 4, 3us), [0, 2, 3]),
    certified(Vote { ..vote_for(:prepare, 4, 3us), number: 1 }, [0, 2, 3]),
  )

  var server = Agreement(key(0, 1))
  for at, lock in each([latest, other], [other, latest]) {
    server.hear(2 + at, :complain(Complaint { number: 0, round: 5, lock }))
  }

  for now in [1s, 2s] {
    server.advance(now, false, () => panic("it has a lock to offer"))
  }

  offers = server.take_outbox().filter(each => each.message is :offer(_))
  offer = Offer { number: 0, round: 5, step: latest.statement.step, grounds: latest }
  expect offers.map(each => each.message) == List.filled(3, Message.offer(offer))
}

test "a liar that reports forged locks doesn't hold up a step" {
  var bench = Bench()
  forged = certified(vote_for(:prepare, 1000, 1h), [0, 0, 0])
  for seat in 1..4 {
    bench.servers[seat].hear(0, :complain(Complaint { number: 0, round: 1, lock: forged }))
  }

  bench.run(1, 60, (from, _) => from == 0)
  expect bench.authors(2) == [1]
}

test "a server takes no lock in a round that it has given up on" {
  ticks = each(ticks_per_round - 1, ticks_per_round)
  var server = Agreement(key(0, 3))
  server.advance(0s, true, () => panic("it isn't the leader"))
  for tick in 1..=ticks { expect server.check_timer(base_tick * tick) }

  for seat in 0..3 {
    server.hear(seat, :vote(key(0, seat).endorse(vote_for(:prepare, 0, 0s))))
  }

  server.advance(base_tick * ticks, true, () => panic("it isn't the leader"))
  expect (server.endorser.lock is none) == (ticks == ticks_per_round)
}

test "one server's complaint moves nobody" {
  var bench = Bench()
  for seat in 0..3 {
    bench.servers[seat].hear(3, :complain(Complaint { number: 0, round: 6, lock: none }))
  }

  bench.run(1, 8, (_, _) => false)
  expect bench.authors(1) == [0]
}

test "a liar can't displace another server's vote by replaying an old one" {
  vote = vote_for(:confirm, 1, 0s)
  var server = Agreement(key(0, 3))
  server.hear(0, :vote(key(0, 0).endorse(vote)))
  server.hear(1, :vote(key(0, 0).endorse(Vote { ..vote, round: 0 })))
  for seat in 1..3 { server.hear(seat, :vote(key(0, seat).endorse(vote))) }
  server.advance(1s, false, () => panic("it isn't the leader"))
  expect server.number() == 1
}

// The steps that the server has voted for since this was last called, by their times.
fn Agreement.take_votes(edit self, phase: Phase) -> List<Duration> {
  @advance(1s, false, () => panic("it isn't the leader"))
  @take_outbox().filter_map(each => {
    :vote(vote) = each.message else return none
    if each.to == 0 and vote.statement.phase == phase { vote.statement.step.time } else { none }
  })
}

fn offer_of(vote: Vote, grounds: Certificate<Vote>? = none) -> Message {
  :offer(Offer { number: vote.number, round: vote.round, step: vote.step, grounds })
}

fn asking_for(round: Size) -> Message { :complain(Complaint { number: 0, round, lock: none }) }

test "a message about an earlier step doesn't displace one that overtook it" {
  var server = Agreement(key(0, 3))
  server.hear(0, :decided([certified(vote_for(:confirm, 1, 1us), [0, 1, 2])]))

  current = Vote { ..vote_for(:prepare, 0, 2us), number: 1 }
  for vote in [current, vote_for(:prepare, 1, 1us)] {
    server.hear(1, offer_of(vote))
    for seat in 0..2 { server.hear(seat, :vote(key(0, seat).endorse(vote))) }
  }

  expect server.take_votes(:confirm) == [2us]
}

test "a complaint doesn't displace a later one that overtook it" {
  var server = Agreement(key(0, 3))
  for seat in 0..2 {
    for round in [1, 0] { server.hear(seat, asking_for(round)) }
  }

  server.hear(1, offer_of(vote_for(:prepare, 1, 1us)))
  expect server.take_votes(:prepare) == [1us]
}

// A vote in a far-off round would keep the server from voting in any round before it.
test "a leader's offer for another round gets no vote" {
  var server = Agreement(key(0, 3))
  server.hear(0, offer_of(vote_for(:prepare, 1000, 1us)))
  expect server.take_votes(:prepare).is_empty()
  server.hear(0, offer_of(vote_for(:prepare, 0, 2us)))
  expect server.take_votes(:prepare) == [2us]
}

test "a liar and one impatient server don't end a round" {
  var server = Agreement(key(0, 3))
  server.advance(0s, true, () => panic("it isn't the leader"))
  for tick in 1..=ticks_per_round { expect server.check_timer(base_tick * tick) }
  server.hear(1, asking_for(1))
  server.hear(1, offer_of(vote_for(:prepare, 1, 1us)))
  expect server.take_votes(:prepare).is_empty()
  server.hear(2, asking_for(1))
  expect server.take_votes(:prepare) == [1us]
}

test "a locked server follows an offer that shows later preparations" {
  var server = Agreement(key(0, 3))
  for seat in 0..3 {
    server.hear(seat, :vote(key(0, seat).endorse(vote_for(:prepare, 0, 1us))))
  }

  expect server.take_votes(:confirm) == [1us]

  for seat in 0..3 { server.hear(seat, asking_for(2)) }
  server.hear(2, offer_of(vote_for(:prepare, 2, 2us)))
  expect server.take_votes(:prepare).is_empty()
  server.hear(
    2,
    offer_of(vote_for(:prepare, 2, 2us), certified(vote_for(:prepare, 1, 2us), [0, 1, 2])),
  )
  expect server.take_votes(:prepare) == [2us]
}

test "a step from the future gets no vote" {
  var server = Agreement(key(0, 1))
  server.hear(0, offer_of(vote_for(:prepare, 0, 1h)))
  server.advance(1s, false, () => panic("it isn't the leader"))
  expect server.take_outbox().is_empty()
}

test "whatever is lost at first, all four end with the same steps" (losses: List<Bool>) {
  var bench = Bench(), sent = 0
  bench.run(3, 100, (_, _) => {
    sent += 1
    losses.size > 0 and losses[sent % losses.size]
  })

  bench.run(3, 300, (_, _) => false)
  expect bench.authors(0).size == 3
  expect seats.all(seat => bench.authors(seat) == bench.authors(0))
}
