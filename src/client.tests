import ./diary { Answer }
import ./fixtures { by_ann, key }
import ./roster { Seat }

fn said(site: SiteId, seat: Seat, number: Size, answer: Answer) -> Endorsement<Reply> {
  key(site, seat).endorse(Reply { request: by_ann(number, :book), answer })
}

// A client at the second of three sites, which has sent request 2.
fn waiting_client() -> Client {
  var client = Client(1, 3)
  client.begin(by_ann(2, :book))
  client
}

test "it believes the third matching endorsement, whatever a liar says, and only once" {
  var client = waiting_client()
  for each in [said(1, 3, 2, :booked), said(1, 0, 2, :taken_by("bob")), said(1, 1, 2, :booked)] {
    expect client.hear(each) is none
  }

  expect client.hear(said(1, 2, 2, :booked)) is some(certificate)
    and certificate.statement.answer == :booked
    and certificate.endorsements.map(each => "{each.signer}") == ["2.2", "2.3", "2.4"]
  for seat in 0..4 { expect client.hear(said(1, seat, 2, :booked)) is none }
}

test "a repeat, another site, another answer or another request doesn't make up the three" {
  padding = each(
    said(1, 1, 2, :booked),
    said(2, 2, 2, :booked),
    said(1, 2, 2, :taken_by("ann")),
    said(1, 2, 1, :booked),
  )

  var client = waiting_client()
  for each in [said(1, 0, 2, :booked), said(1, 1, 2, :booked), padding] {
    expect client.hear(each) is none
  }
}

test "an old answer neither counts nor displaces a new one" {
  var client = waiting_client()
  for seat in 0..2 { expect client.hear(said(1, seat, 2, :booked)) is none }
  for seat in 0..4 { expect client.hear(said(1, seat, 1, :booked)) is none }
  expect client.hear(said(1, 2, 2, :booked)) is not none
}

test "it starts at home, and goes round the sites" {
  var client = waiting_client()
  for site in [1, 2, 0, 1] {
    expect client.site == site
    client.turn_to_next_site()
  }
}

test "a late answer from an earlier site counts, and that site gets the next request" {
  var client = waiting_client()
  client.turn_to_next_site()
  for seat in 0..2 { expect client.hear(said(2, seat, 2, :booked)) is none }
  client.turn_to_next_site()
  expect client.hear(said(0, 0, 2, :booked)) is none
  expect client.hear(said(2, 3, 2, :booked)) is not none

  client.begin(by_ann(3, :book))
  expect client.site == 2
}
