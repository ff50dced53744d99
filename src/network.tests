import ./faults { Cut, Outage, Period }

const sender = ServerId { site: 0, seat: 0 }
const peer = ServerId { site: 0, seat: 1 }
const distant = ServerId { site: 1, seat: 0 }

// A packet that leaves for another site at 1s arrives between 1.04s and 1.06s.
const as_it_leaves = Period { from: 990ms, until: 1010ms }
const on_its_way = Period { from: 1010ms, until: 1030ms }
const as_it_arrives = Period { from: 1030ms, until: 1070ms }

fn gets_through(plan: Plan, to: ServerId) -> Bool {
  var network = Network(plan)
  has_arrived = network.send(sender, to, 1s) is not none
  traffic = network.traffic_on(if to == peer { :local } else { :long_distance })
  expect traffic == Traffic { sent: 1, lost: if has_arrived { 0 } else { 1 } }
  has_arrived
}

test "a packet is lost if its server is down when it arrives" {
  seat = each(none, some(0))
  expect not gets_through(
    Plan { outages: [Outage { site: 1, seat, period: as_it_arrives }] },
    distant,
  )
  expect gets_through(Plan { outages: [Outage { site: 1, seat, period: as_it_leaves }] }, distant)
  expect gets_through(Plan { outages: [Outage { site: 1, seat: 1 }] }, distant)
}

test "a packet is lost if it meets a cut as it leaves or as it arrives" {
  sites: List<Size> = each([0], [1], [1, 2])
  expect not gets_through(Plan { cuts: [Cut { sites, period: as_it_leaves }] }, distant)
  expect not gets_through(Plan { cuts: [Cut { sites, period: as_it_arrives }] }, distant)
  expect gets_through(Plan { cuts: [Cut { sites, period: on_its_way }] }, distant)
}

test "a cut spares the packets that stay on one side of it" {
  expect gets_through(Plan { cuts: [Cut { sites: [0] }] }, peer)
  expect gets_through(Plan { cuts: [Cut { sites: each([0, 1], [2]) }] }, distant)
}

test "a packet takes 0.1 to 1 ms within a site, and 40 to 60 ms between sites" {
  (to, shortest, longest) = each((peer, 100us, 1ms), (distant, 40ms, 60ms))
  var network = Network(Plan {})
  for _ in 0..1000 {
    expect network.send(sender, to, 1s) is some(at) and shortest <= at - 1s <= longest
  }
}

test "the plan's share of the packets is lost" {
  (loss, fewest, most) = each((0, 0, 0), (30, 250, 350), (100, 1000, 1000))
  var network = Network(Plan { loss })
  for _ in 0..1000 { _ = network.send(sender, peer, 1s) }
  expect fewest <= network.traffic_on(:local).lost <= most
}

// When a packet each way would arrive, between this server and a client whose home is site 1.
fn client_trips(plan: Plan, server: ServerId) -> (Duration?, Duration?) {
  var network = Network(plan)
  trips = (network.send_from_client(0, server, 1s), network.send_to_client(server, 0, 1s))
  lost = [trips.0, trips.1].count(trip => trip is none)
  expect network.client_traffic == Traffic { sent: 2, lost }
  expect network.traffic == [Traffic {}, Traffic {}]
  trips
}

test "a client's packets take local time at its home, and long-distance time elsewhere" {
  (server, shortest, longest) = each((peer, 100us, 1ms), (distant, 40ms, 60ms))
  expect client_trips(Plan { seed: each(1..=20) }, server) is (some(there), some(back))
    and shortest <= there - 1s <= longest
    and shortest <= back - 1s <= longest
}

test "a client's packets can be lost, near or far" {
  expect client_trips(Plan { loss: 100 }, each(peer, distant)) is (none, none)
}

test "a cut puts a client on its home's side" {
  plan = Plan { cuts: [Cut { sites: [each(0, 1)], period: each(as_it_leaves, as_it_arrives) }] }
  expect client_trips(plan, distant) is (none, none)
  expect client_trips(plan, peer) is (some(_), some(_))
}

test "an outage stops a server from hearing a client, but never stops a client" {
  home_is_down = Plan { outages: [Outage { site: 0 }] }
  expect client_trips(home_is_down, peer) is (none, _)
  expect client_trips(home_is_down, distant) is (some(_), some(_))
}
