import ./faults { Cut, Outage, Period }

const sender = ServerId { site: 0, seat: 0 }
const peer = ServerId { site: 0, seat: 1 }
const distant = ServerId { site: 1, seat: 0 }

// A packet that leaves for another site at 1s arrives between 1.04s and 1.06s.
const as_it_leaves = Period { from: 990ms, until: 1010ms }
const on_its_way = Period { from: 1010ms, until: 1030ms }
const as_it_arrives = Period { from: 1030ms, until: 1070ms }

fn gets_through(plan: Plan, to: ServerId) -> Bool {
  var network = Network(plan)
  has_arrived = network.send(sender, to, 1s) is not none
  traffic = network.traffic_on(if to == peer { :local } else { :long_distance })
  expect traffic == Traffic { sent: 1, lost: if has_arrived { 0 } else { 1 } }
  has_arrived
}

test "a packet is lost if its server is down when it arrives" {
  seat = each(none, some(0))
  expect not gets_through(
    Plan { outages: [Outage { site: 1, seat, period: as_it_arrives }] },
    distant,
  )
  expect gets_through(Plan { outages: [Outage { site: 1, seat, period: as_it_leaves }] }, distant)
  expect gets_through(Plan { outages: [Outage { site: 1, seat: 1 }] }, distant)
}

test "a packet is lost if it meets a cut as it leaves or as it arrives" {
  sites: List<Size> = each([0], [1], [1, 2])
  expect not gets_through(Plan { cuts: [Cut { sites, period: as_it_leaves }] }, distant)
  expect not gets_through(Plan { cuts: [Cut { sites, period: as_it_arrives }] }, distant)
  expect gets_through(Plan { cuts: [Cut { sites, period: on_its_way }] }, distant)
}

test "a cut spares the packets that stay on one side of it" {
  expect gets_through(Plan { cuts: [Cut { sites: [0] }] }, peer)
  expect gets_through(Plan { cuts: [Cut { sites: each([0, 1], [2]) }] }, distant)
}

test "a packet takes 0.1 to 1 ms within a site, and 40 to 60 ms between sites" {
  (to, shortest, longest) = each((peer, 100us, 1ms), (distant, 40ms, 60ms))
  var network = Network(Plan {})
  for _ in 0..1000 {
    expect network.send(sender, to, 1s) is some(at) and shortest <= at - 1s <= longest
  }
}

test "the plan's share of the packets is lost" {
  (loss, fewest, most) = each((0, 0, 0), (30, 250, 350), (100, 1000, 1000))
  var network = Network(Plan { loss })
  for _ in 0..1000 { _ = network.send(sender, peer, 1s) }
  expect fewest <= network.traffic_on(:local).lost <= most
}
