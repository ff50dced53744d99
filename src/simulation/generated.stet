// The generated requests. They have no client to answer, so each is handed straight to a site, and
// to the next one every so often until the audit has seen it committed.
part of simulation

type GeneratedEvent = due(number: Size) | retry(Request, attempt: Size)

fn Simulation.start_generated(edit self, series: Series) {
  if series.count > 0 { @schedule(0s, :generated(series, :due(1))) }
}

fn Simulation.handle_generated(edit self, series: Series, event: GeneratedEvent) {
  match event {
    :due(number) => {
      if number < series.count {
        @schedule(series.sent_at(number + 1), :generated(series, :due(number + 1)))
      }

      @send_generated(series, Request.issue(number), 0)
    }
    :retry(request, attempt) => if not @audit.is_committed(request) {
      @send_generated(series, request, attempt)
    }
  }
}

// It goes to all four of a site's servers, since any one of them might be a liar.
fn Simulation.send_generated(edit self, series: Series, request: Request, attempt: Size) {
  sent_at = series.sent_at(request.number)
  if next_attempt(@plan, sent_at, attempt) is some(next) {
    @schedule(sent_at + retry_interval * next, :generated(series, :retry(request, next)))
  }

  site = (request.number - 1 + attempt) % @plan.sites
  for seat in seats {
    id = ServerId { site, seat }
    if not @plan.is_down(id, @now) { @hand_over(id, request) }
  }
}

// A generated request's attempts count from 0, and go round the sites. But a server keeps what it's
// handed, so a second visit to a site is skipped unless an outage has ended since the one before.
fn next_attempt(plan: Plan, sent_at: Duration, attempt: Size) -> Size? {
  next = attempt + 1
  if next < plan.sites { return next }

  last_visit = sent_at + retry_interval * (next - plan.sites)
  ends = plan.outages.filter_map(outage => outage.period.until)
  comeback = try ends.filter(end => end > last_visit).min()
  max(next, (comeback - sent_at).micros().ceil_div(retry_interval.micros()))
}
