fn numbers(outcome: Outcome) -> List<Size> { outcome.order.map(each => each.request.number) }

// Every request was committed once, by a majority of sites, and no rule was broken.
fn expect_complete(plan: Plan, outcome: Outcome) {
  expect outcome.ending is :finished
  expect numbers(outcome).sorted() == List.filled_by(plan.requests, at => Size(at + 1))
  expect outcome.order.all(each => Set.of(each.accepted_by).size * 2 > plan.sites)
}

test "with no faults, every server commits every request" {
  plan = Plan { sites: each(1..=5), interval: each(0s, 30ms, 3s) }
  outcome = run(plan)
  expect_complete(plan, outcome)
  expect outcome.servers.size == plan.sites * 4
  expect outcome.servers.all(each => each.committed == 6)
}

test "requests that are far apart keep their order" {
  expect numbers(run(Plan { interval: 1s })) == [1, 2, 3, 4, 5, 6]
}

test "a seed gives the same run each time, and another seed gives another" {
  expect run(Plan { seed: 5 }) == run(Plan { seed: 5 })
  expect run(Plan { seed: 5 }) != run(Plan { seed: 6 })
}

test "one site alone sends nothing long-distance" {
  outcome = run(Plan { sites: 1, requests: 1 })
  expect outcome.long_distance.sent == 0

  // It takes a step to elect itself and a step to commit. Each has an offer to 3 peers, and two
  // votes from each of 4 servers to 3 peers.
  expect outcome.local.sent == 2 * (3 + 2 * 4 * 3)
}

test "a run with no requests is over at once" {
  outcome = run(Plan { requests: 0 })
  expect outcome.ending is :finished and outcome.ended_at == 0s
}

test "a run gives up when its patience runs out" {
  outcome = run(Plan { requests: 1, patience: 50ms })
  expect outcome.ending is :stalled and outcome.ended_at == 50ms and outcome.order.is_empty()
}
