// What happens in a simulated run, apart from what's left to chance.
import ./diary { HoldLength }
import ./faults { Corruption, Cut, Outage, Period }
import ./request { Request }
import ./roster { ServerId, SiteCount, SiteId }
import ./script { Line }

pub type Span = Duration where it >= 0s
pub type Percent = Int where 0 <= it <= 100

// Generated requests, which are numbered from 1. They ask for nothing, and get no answer.
pub data Series { count: Size = 6, interval: Span = 200ms }

pub fn Series.sent_at(self, number: Size) -> Duration { @interval * (number - 1) }

// A run's requests are either generated, or sent by the clients in a file, which is its script.
pub type Workload = generated(Series) | scripted(List<Line>)

pub fn Workload.request_count(self) -> Size {
  match self {
    :generated(series) => series.count
    :scripted(lines) => lines.size
  }
}

pub fn Workload.first_sent_at(self, request: Request) -> Duration {
  match self {
    :generated(series) => series.sent_at(request.number)
    :scripted(_) => request.operation?.sent_at else panic("no request is made up")
  }
}

// The latest time at which a request is due.
fn Workload.last_due(self) -> Duration {
  match self {
    :generated(series) => series.sent_at(max(series.count, 1))
    :scripted(lines) => lines.map(line => line.at).max() else 0s
  }
}

// options.stet says what each of these means, and refuses a command line that breaks the `where`.
pub data Plan {
  sites: SiteCount = 3,
  workload: Workload = :generated(Series {}),
  hold: HoldLength = 10s,
  liars: List<Corruption> = [],
  outages: List<Outage> = [],
  cuts: List<Cut> = [],
  loss: Percent = 0,
  patience: Span = 30s,
  seed: Int = 1,
  trace: Bool = false,
}
  where liars.all(liar => liar.server.site < sites),
    Set.of(liars.map(liar => liar.server)).size == liars.size,
    outages.all(outage => outage.site < sites),
    cuts.all(cut => cut.sites.all(site => site < sites))

// The time of the last thing that the plan brings about.
pub fn Plan.last_change(self) -> Duration {
  var last = @workload.last_due()
  for outage in @outages { last = max(last, outage.period.last_change()) }
  for cut in @cuts { last = max(last, cut.period.last_change()) }
  last
}

// These say what a plan's faults mean, without the code that applies them.
spec fn is_during(period: Period, now: Duration) -> Bool {
  now >= period.from and not (period.until is some(end) and now >= end)
}

pub spec fn is_stopped(plan: Plan, server: ServerId, now: Duration) -> Bool {
  any outage in plan.outages {
    outage.site == server.site
      and (outage.seat else server.seat) == server.seat
      and is_during(outage.period, now)
  }
}

pub spec fn is_cut_off(plan: Plan, one: SiteId, other: SiteId, now: Duration) -> Bool {
  any cut in plan.cuts {
    cut.sites.has(one) != cut.sites.has(other) and is_during(cut.period, now)
  }
}

pub fn Plan.is_down(self, server: ServerId, now: Duration) -> Bool {
  claim result == is_stopped(self, server, now)

  @outages.any(outage => outage.is_down(server, now))
}

pub fn Plan.is_down_for_good(self, server: ServerId, now: Duration) -> Bool {
  @outages.any(outage => outage.is_down(server, now) and outage.period.until is none)
}

pub fn Plan.can_reach(self, from: SiteId, to: SiteId, now: Duration) -> Bool {
  claim result == not is_cut_off(self, from, to, now)

  not @cuts.any(cut => cut.separates(from, to, now))
}
