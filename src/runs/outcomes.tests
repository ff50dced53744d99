// What the tests of whole runs read from an outcome.
import /src/outcome { Outcome }
import /src/plan { Plan }
import /src/roster { SiteId }
import /src/transcript { Exchange }

pub fn numbers(outcome: Outcome) -> List<Size> { outcome.order.map(each => each.request.number) }

// How many requests each site's last server committed.
pub fn committed_by_site(outcome: Outcome) -> List<Size> {
  outcome.servers.filter(each => each.id.seat == 3).map(each => each.committed)
}

// When the request was first sent, when it was answered, and by which site.
pub fn timing(exchange: Exchange) -> (Duration, Duration, SiteId) {
  receipt = exchange.receipt else panic("it wasn't answered")
  sent_at = exchange.sent_at else panic("it wasn't sent")
  (sent_at, receipt.at, receipt.certificate.endorsements[0].signer.site)
}

pub fn answers(outcome: Outcome) -> List<Text> {
  outcome.transcript.exchanges.filter_map(
    each => "{try each.receipt?.certificate.statement.answer}"
  )
}

// Every request was committed once, by a majority of sites, and no rule was broken.
pub fn expect_complete(plan: Plan, outcome: Outcome) {
  count = match plan.workload {
    :generated(series) => series.count
    :scripted(lines) => lines.size
  }

  expect outcome.ending is :finished
  expect numbers(outcome).sorted() == List.filled_by(count, at => Size(at + 1))
  expect outcome.order.all(each => Set.of(each.accepted_by).size * 2 > plan.sites)
}
