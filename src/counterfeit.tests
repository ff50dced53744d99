import ./fixtures { by_ann }

test "a site that took a minted decision at its word would commit it" {
  site_count = each(1..=4)
  var mint = Mint(site_count), victim = Member(site_count - 1, site_count)
  for number in 1..=3 {
    expect victim.commit(mint.decision_after(victim.log, Request.issue(number)))
  }
}

test "a false answer to a hold is one that a hold could get" {
  hold = by_ann(1, :hold)
  expect opposite(Reply { request: hold, answer: :on_hold }).answer == :taken_by("ann")
  expect opposite(Reply { request: hold, answer: :taken_by("bob") }).answer == :on_hold
}
