import ./endorser { Vote }
import ./fixtures { by_ann, certified, key }

// Two sites, whose packets all take one millisecond.
type Pair {
  servers: List<Server>,
  now: Duration = 0s,
  in_flight: List<(ServerId, Packet)> = [],
  long_distance: List<(ServerId, Packet)> = [],
}

fn Pair.new() -> Pair {
  Pair { servers: List.filled_by(8, at => Server(key(at / 4, at % 4), 2, 10s)) }
}

fn Pair.run_for(edit self, time: Duration, silent: [ServerId] = []) {
  for _ in 0..time / 1ms {
    for (from, packet) in replace(edit @in_flight, []) {
      if from.site != packet.to.site { @long_distance.push((from, packet)) }
      @servers[packet.to.site * 4 + packet.to.seat].hear(from, packet.message)
    }

    for edit server in @servers {
      if silent.has(server.id()) { continue }
      for packet in server.act(@now) { @in_flight.push((server.id(), packet)) }
    }

    @now += 1ms
  }
}

fn has_committed(server: Server, request: Request) -> Bool {
  server.decisions() is [only] and only.proposal.batch.requests == [request]
}

test "a request that reaches one server is committed, with any one server silent at each site" {
  silent = [ServerId { site: 0, seat: each(0..4) }, ServerId { site: 1, seat: each(0..4) }]
  var pair = Pair()
  pair.servers[4 + (silent[1].seat + 1) % 4].submit(Request.issue(7))
  pair.run_for(1s, silent)
  expect pair.servers.all(
    server => silent.has(server.id()) or has_committed(server, Request.issue(7))
  )
}

test "each dispatch crosses the slow link three times, with three endorsements" {
  var pair = Pair()
  pair.run_for(6ms)  // Offer, prepare, confirm, endorse and carry each take a millisecond.
  expect pair.long_distance.map(((from, packet)) => "{from} to {packet.to}")
    == ["1.1 to 2.1", "1.2 to 2.2", "1.3 to 2.3"]
  expect pair.long_distance.all(
    ((_, packet)) => packet.message is :carry(certificate)
      and certificate.endorsements.size == 3
      and certificate.is_from(0)
  )
}

test "a courier carries a dispatch once, even if a liar replays its endorsements" {
  dispatch = Frozen.of(Dispatch { from: 1, to: 0, step: 0, messages: [:fetch(0)] })
  peer = ServerId { site: 1, seat: 1 }
  message = Message.endorse(certified(dispatch, [1, 2, 3], site: 1).endorsements)

  var server = Server(key(1, 0), 2, 10s)
  server.hear(peer, message)
  expect server.act(0s) is [Packet { message: :carry(_), .. }]
  server.hear(peer, message)
  expect server.act(0s).is_empty() and server.gathering.is_empty()
}

test "a site with two silent servers says nothing to the other" {
  var pair = Pair()
  pair.run_for(1s, [ServerId { site: 0, seat: 2 }, ServerId { site: 0, seat: 3 }])
  expect pair.long_distance.is_empty()
}

test "a server that's stuck keeps every request but no dispatch, and relays only a few" {
  var pair = Pair()
  for number in 1..=20 { pair.servers[4].submit(Request.issue(number)) }
  down = [ServerId { site: 1, seat: 2 }, ServerId { site: 1, seat: 3 }]
  pair.run_for(3s, down)
  kept = pair.servers[4].inbox.size

  // The first site campaigns again and again.
  pair.servers[4].submit(Request.issue(21))
  for _ in 0..5000 {
    pair.run_for(1ms, down)
    for (_, packet) in pair.in_flight {
      if packet.message is :relay(inputs) { expect inputs.size <= 8 }
    }
  }

  expect pair.servers[4].inbox.size == kept + 1
  pair.run_for(3s)
  expect pair.servers[0].decisions().sum(each => each.proposal.batch.requests.size) == 21
}

test "a forged certificate is refused, and isn't passed on" {
  statement = Frozen.of(Dispatch { from: 0, to: 1, step: 0, messages: [:fetch(0)] })
  forged = certified(statement, [0, 0, 0])

  var server = Server(key(1, 0), 2, 10s)
  server.hear(ServerId { site: 0, seat: 0 }, :carry(forged))
  expect server.act(0s).is_empty()
  expect server.forgeries_refused == 1
}

test "a forged dispatch that a peer relays doesn't take the real one's place" {
  real = Frozen.of(Dispatch { from: 0, to: 1, step: 0, messages: [:fetch(0)] })
  genuine = certified(real, couriers)
  forged = Certificate { ..genuine, statement: Frozen.of(Dispatch { ..real.value, messages: [] }) }

  var server = Server(key(1, 0), 2, 10s)
  server.hear(ServerId { site: 1, seat: 3 }, :relay([:dispatch(forged)]))
  server.hear(ServerId { site: 0, seat: 0 }, :carry(genuine))
  expect server.forgeries_refused == 1
  expect server.act(0s).any(
    each => each.message is :agreement(:offer(offer)) and offer.step.inputs == [:dispatch(genuine)]
  )
}

test "another site's server has no say in a local round" {
  var server = Server(key(1, 0), 2, 10s)
  for seat in 1..4 {
    complaint = agreement.Complaint { number: 0, round: 1, lock: none }
    server.hear(ServerId { site: 0, seat }, :agreement(:complain(complaint)))
  }

  expect server.act(0s).is_empty()
}

fn Pair.answers(edit self) -> List<Text> {
  var answers = List<Text>()
  for edit server in @servers {
    for each in server.answer() {
      answers.push("{each.signer} #{each.statement.request.number} {each.statement.answer}")
    }
  }

  answers
}

test "a server that was asked answers once, and not until the request is committed" {
  var pair = Pair()
  for at in [0, 0, 6] { pair.servers[at].submit(by_ann(1, :book)) }
  pair.run_for(3ms)
  expect pair.answers().is_empty()
  pair.run_for(1s)
  expect pair.answers() == ["1.1 #1 booked", "2.3 #1 booked"]
  expect pair.answers().is_empty()
}

test "a request that's sent again is carried out once, and any site gives its original answer" {
  var pair = Pair()
  for request in [by_ann(1, :book), by_ann(2, :cancel)] {
    pair.servers[0].submit(request)
    pair.run_for(1s)
  }

  expect pair.answers() == ["1.1 #1 booked", "1.1 #2 cancelled"]
  for at in [0, 5] { pair.servers[at].submit(by_ann(1, :book)) }
  expect pair.answers() == ["1.1 #1 booked", "2.2 #1 booked"]

  pair.servers[5].submit(by_ann(3, :who))
  pair.run_for(1s)
  expect pair.answers() == ["2.2 #3 free"]
}

test "the count of refused forgeries leaves out those inside its own site's offers and decisions" {
  statement = Frozen.of(Dispatch { from: 0, to: 1, step: 0, messages: [:fetch(0)] })
  step = Frozen.of(Step { time: 0s, inputs: [:dispatch(certified(statement, [0]))] })
  vote = Vote { phase: :confirm, number: 0, round: 0, step }
  peer = ServerId { site: 1, seat: 0 }

  var server = Server(key(1, 3), 2, 10s)
  offer = agreement.Offer { number: 0, round: 0, step, grounds: none }
  server.hear(peer, :agreement(:offer(offer)))
  _ = server.act(0s)
  server.hear(peer, :agreement(:decided([certified(vote, [0, 1, 2], site: 1)])))
  _ = server.act(0s)
  expect server.replica.site.steps_taken == 1 and server.forgeries_refused == 0
}
