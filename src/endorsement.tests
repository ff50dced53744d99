import ./fixtures { key }

fn endorsed(site: SiteId, seat: Seat, statement: Int) -> Endorsement<Int> {
  key(site, seat).endorse(statement)
}

// Whether site 0 stands behind the statement 7, given these endorsements.
fn counts(endorsements: [Endorsement<Int>]) -> Bool {
  Certificate { statement: 7, endorsements: copy endorsements }.is_from(0)
}

expect counts([endorsed(0, 0, 7), endorsed(0, 1, 7), endorsed(0, 3, 7)])
expect not counts([])

test "two endorsements can't be padded out to three" {
  padding = each(endorsed(0, 1, 7), endorsed(1, 2, 7), endorsed(0, 2, 8))
  expect not counts([endorsed(0, 0, 7), endorsed(0, 1, 7), padding])
}

test "a site's certificate doesn't speak for another site" {
  expect not counts([endorsed(1, 0, 7), endorsed(1, 1, 7), endorsed(1, 2, 7)])
}

test "a tally waits for three of its own servers to agree" {
  var tally = Tally<Int>(0)
  for each in [endorsed(0, 0, 8), endorsed(0, 1, 7), endorsed(0, 1, 7), endorsed(0, 2, 7)] {
    tally.add(each)
  }

  tally.add(endorsed(1, 3, 7))
  expect tally.certificate() is none

  tally.add(endorsed(0, 3, 7))
  expect tally.certificate() is some(made) and made.statement == 7 and made.is_from(0)
}
