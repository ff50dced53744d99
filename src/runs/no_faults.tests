// Whole runs in which nothing goes wrong.
import /src/plan { Plan }
import /src/simulation { run }
import ./outcomes { expect_complete }
import ./plans { generated }

test "with no faults, every server commits every request" {
  plan = Plan { sites: each(1..=5), workload: generated(interval: each(0s, 30ms, 3s)) }
  outcome = run(plan)
  expect_complete(plan, outcome)
  expect outcome.servers.size == plan.sites * 4
  expect outcome.servers.all(each => each.committed == 6)
}

test "a seed gives the same run each time, and another seed gives another" {
  expect run(Plan { seed: 5 }) == run(Plan { seed: 5 })
  expect run(Plan { seed: 5 }) != run(Plan { seed: 6 })
}

test "one site alone sends nothing long-distance" {
  outcome = run(Plan { sites: 1, workload: generated(1) })
  expect outcome.long_distance.sent == 0

  // It takes a step to elect itself and a step to commit. Each has an offer to 3 peers, and two
  // votes from each of 4 servers to 3 peers.
  expect outcome.local.sent == 2 * (3 + 2 * 4 * 3)
}
