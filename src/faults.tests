expect Outage.read("2") == Outage { site: 1 }
expect Outage.read("2.4@1.5s..") == Outage { site: 1, seat: 3, period: Period { from: 1500ms } }
expect Outage.read("1@..2s") == Outage { site: 0, period: Period { until: 2s } }
expect Cut.read("1,3@1s..1m") == Cut { sites: [0, 2], period: Period { from: 1s, until: 60s } }

expect Corruption.read("2.4=two-faced")
  == Corruption { server: ServerId { site: 1, seat: 3 }, strategy: :two_faced }

expect Corruption.read("1.1")?.strategy == :erratic

test "a malformed liar is refused" {
  expect Corruption.read(each("2=silent", "2.5=silent", "2.1=", "2.1=honest")) is none
}

test "a malformed outage is refused" {
  text = each(
    "",
    "0",
    "-1",
    "x",
    "1.0",
    "1.5",
    "1.",
    "1.2.3",
    "1@",
    "1@2s",
    "1@2s..2s",
    "1@3s..2s",
    "1@-1s..",
    "1@1..2",
    "99999999999999999999",
  )
  expect Outage.read(text) is none
}

test "a malformed cut is refused" { expect Cut.read(each("", "1,", "1.2", "0,1", "1@x")) is none }

test "what's printed reads back" {
  expect Outage.read(each("2@0s..", "2.4@1.5s..90s")) is some(outage)
    and Outage.read("{outage}") == outage
  expect Cut.read("1,3@5ms..") is some(cut) and Cut.read("{cut}") == cut
}

test "a period has its start but not its end" {
  period = Period { from: 1s, until: 2s }
  expect [999ms, 1s, 1999ms, 2s][..].map(now => period.has(now)) == [false, true, true, false]
}
