// Random visits from clients, and a slow model of what they should be told. The model shares no
// code with diary.stet.
import /src/outcome { Outcome }
import /src/plan { Plan }
import /src/request { Action }
import ./outcomes { numbers, timing }
import ./plans { Millis, scripted }

// With so few clients and appointments, random visits often contend.
pub type Person = ann | bob | cy
pub type Day = mon | tue
pub data Visit { at: Millis, person: Person, action: Action, day: Day }
pub type Visits = List<Visit> where it.size <= 12

pub fn with_visits(visits: [Visit], plan: Plan) -> Plan {
  lines = visits.map(each => {
    home = (Int(each.person) + plan.seed.floor_mod(5)) % plan.sites + 1
    "{each.at}ms {each.person.name} {home} {each.action.name} {each.day.name}"
  })

  lengths = [1us, 100ms, 300ms, 1s, 3s, 10s, 1h]
  scripted(lines.join("\n"), Plan { ..plan, hold: lengths[plan.seed.floor_mod(lengths.size)] })
}

// Who has an appointment, or "" for nobody. If it's on hold, `hold` is that request's number.
data Tenancy { holder: Text = "", hold: Size? = none }

// The service as README.md describes it, apart from lapses. It returns the answer, and what's left.
fn model_step(before: Tenancy, visit: Visit, number: Size) -> (Text, Tenancy) {
  name = visit.person.name
  match visit.action {
    :book if before.holder == "" => ("booked", Tenancy { holder: name })
    :book if before.holder == name and before.hold is not none =>
      ("booked", Tenancy { holder: name })
    :hold if before.holder == "" => ("on hold", Tenancy { holder: name, hold: number })
    :book | :hold => ("taken by {before.holder}", before)
    :cancel => if before.holder == name { ("cancelled", Tenancy {}) } else { ("not yours", before) }
    :who => (if before.holder == "" { "free" } else { "held by {before.holder}" }, before)
  }
}

// When a committed request was first sent, and when it was answered or else the run ended.
fn span(outcome: Outcome, number: Size) -> (Duration, Duration) {
  exchange = outcome.transcript.exchanges[number - 1]
  (exchange.sent_at else panic("it wasn't sent"), exchange.receipt?.at else outcome.ended_at)
}

// What a request may find. A hold stands for its length from when it was first sent, and is gone
// that long after it was answered. Between the two, either is right.
fn may_find(before: Tenancy, length: Duration, outcome: Outcome, number: Size) -> List<Tenancy> {
  hold = before.hold else return [before]
  (hold_sent, hold_answered) = span(outcome, hold)
  (sent, answered) = span(outcome, number)
  if answered < hold_sent + length { return [before] }
  if sent > hold_answered + length { return [Tenancy {}] }
  [before, Tenancy {}]
}

// Checks the answers against the order and the clients' own clocks, and not the service's.
fn expect_modeled(visits: [Visit], length: Duration, outcome: Outcome) {
  var possible = List.filled(2, Set.of([Tenancy {}]))
  for number in numbers(outcome) {
    visit = visits[number - 1]
    receipt = outcome.transcript.exchanges[number - 1].receipt
    var next = Set<Tenancy>()
    for before in possible[Int(visit.day)] {
      for found in may_find(before, length, outcome, number) {
        (answer, after) = model_step(found, visit, number)
        if receipt is some(told) and answer != "{told.certificate.statement.answer}" { continue }
        next.add(after)
      }
    }

    expect not next.is_empty()
    possible[Int(visit.day)] = next
  }
}

// Each answer that was believed is certified, and is the order's. A request that was sent after it
// comes later in that order.
pub fn expect_truthful(visits: [Visit], plan: Plan, outcome: Outcome) {
  expect_modeled(visits, plan.hold, outcome)
  order = numbers(outcome)
  for at, exchange in outcome.transcript.exchanges {
    some(receipt) = exchange.receipt else continue
    expect receipt.certificate.statement.request.number == at + 1
    expect receipt.certificate.is_from(timing(exchange).2)

    position = order.find(at + 1) else panic("it wasn't committed")
    for number in order[..position] {
      expect outcome.transcript.exchanges[number - 1].sent_at is some(sent_at)
        and sent_at < receipt.at
    }
  }
}
