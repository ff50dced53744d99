const first = Ballot { number: 1, leader: 0 }
const second = Ballot { number: 1, leader: 1 }
const third = Ballot { number: 2, leader: 2 }

fn members(count: SiteCount) -> List<Member> { List.filled_by(count, site => Member(site, count)) }

// Each batch has a time of its own.
fn batch(number: Size) -> Batch {
  Batch { time: 1s * number, requests: [Request.issue(number)] }
}

// Asks these sites for promises, and has the ballot's leader propose a request.
fn propose(edit all: List<Member>, ballot: Ballot, asked: [SiteId], number: Size) -> Proposal? {
  promises = asked.filter_map(site => all[site].promise(ballot))
  all[ballot.leader].propose(ballot, promises, batch(number))
}

fn offer(edit all: List<Member>, proposal: Proposal, asked: [SiteId]) -> Decision {
  Decision { proposal, acceptances: asked.filter_map(site => all[site].accept(proposal)) }
}

test "half of the sites can't propose" {
  var all = members(4)
  expect propose(edit all, first, [0, 1], 7) is none
}

test "it takes a majority of distinct sites to commit" {
  var all = members(4)
  proposal = propose(edit all, first, [0, 1, 2], 7) else panic("not elected")
  too_few = offer(edit all, proposal, [0, 1, 1])
  expect not all[3].commit(too_few)

  enough = offer(edit all, proposal, [0, 1, 2])
  expect all[3].commit(enough)
  expect not all[3].commit(enough)
  expect all[3].log == [enough]
}

test "a promise shuts out lower ballots" {
  var all = members(3)
  proposal = propose(edit all, first, [0, 1], 7) else panic("not elected")
  expect all[1].promise(second) is not none
  expect all[1].accept(proposal) is none
  expect all[1].promise(first) is none
}

test "a leader proposes once for a slot, and only in its own ballot" {
  var all = members(3)
  promises = [0, 1].filter_map(site => all[site].promise(first))
  expect all[1].propose(first, promises, batch(7)) is none
  expect all[0].propose(first, promises, batch(7)) is not none
  expect all[0].propose(first, promises, batch(8)) is none
}

test "a new leader carries on with the highest ballot's batch" {
  var all = members(3)
  lost = propose(edit all, first, [0, 1], 7) else panic("not elected")
  _ = offer(edit all, lost, [0])
  decided = propose(edit all, second, [1, 2], 8) else panic("not elected")
  _ = offer(edit all, decided, [1, 2])

  asked: List<SiteId> = each([0, 1], [1, 0])
  expect propose(edit all, third, asked, 9)?.batch.value == batch(8)
}

test "a leader can't count a site that has committed more than it has" {
  var all = members(3)
  proposal = propose(edit all, first, [0, 1], 7) else panic("not elected")
  decision = offer(edit all, proposal, [0, 1])
  expect all[1].commit(decision)
  expect propose(edit all, third, [1, 2], 9) is none
}

test "counting a majority doesn't take the square of the number of sites" {
  var all = members(300_000)
  asked = List.filled_by(150_001, site => Size(site))
  proposal = propose(edit all, first, asked, 7) else panic("not elected")
  decision = offer(edit all, proposal, asked)
  expect all[0].commit(decision)
}
