// What happens in a simulated run, apart from what's left to chance.
import cli
import ./faults { Corruption, Cut, Outage, Period }
import ./roster { ServerId, SiteCount, SiteId }

pub type Span = Duration where it >= 0s
pub type Percent = Int where 0 <= it <= 100

// Simulates sites of four servers that agree on an order of requests, and prints that order.
pub data Plan {
  sites: SiteCount = 3,  // how many sites there are
  requests: Size = 6,  // how many requests the clients send, to each site in turn
  interval: Span = 200ms,  // the time from one request to the next
  liars: List<Corruption> = [],  // make a server silent, two-faced, forger, staller or erratic
  outages: List<Outage> = [],  // stop a site or a server, as in 2, 2.4@1s.. or 2@1s..5s
  cuts: List<Cut> = [],  // cut some sites off from the rest, as in 3 or 1,2@1s..5s
  loss: Percent = 0,  // lose this percentage of all messages
  patience: Span = 30s,  // give up after this long with no commit and nothing left to happen
  seed: Int = 1,  // the same seed gives the same run
  trace: Bool = false,  // also print each certificate that a site sends
}
  where liars.all(liar => liar.server.site < sites), "--liar names a site that doesn't exist",
    Set.of(liars.map(liar => liar.server)).size == liars.size, "--liar names a server twice",
    outages.all(outage => outage.site < sites), "--outage names a site that doesn't exist",
    cuts.all(cut => cut.sites.all(site => site < sites)), "--cut names a site that doesn't exist"

pub Plan is cli.Cli {
  liars as "--liar SERVER=HOW",
  outages as "--outage WHO@WHEN",
  cuts as "--cut SITES@WHEN",
  loss as "--loss PERCENT"
}

// Requests are numbered from 1.
pub fn Plan.sent_at(self, number: Size) -> Duration { @interval * (number - 1) }

// The time of the last thing that the plan brings about.
pub fn Plan.last_change(self) -> Duration {
  var last = @sent_at(max(@requests, 1))
  for outage in @outages { last = max(last, outage.period.last_change()) }
  for cut in @cuts { last = max(last, cut.period.last_change()) }
  last
}

// These say what a plan's faults mean, without the code that applies them.
spec fn is_during(period: Period, now: Duration) -> Bool {
  now >= period.from and not (period.until is some(end) and now >= end)
}

pub spec fn is_stopped(plan: Plan, server: ServerId, now: Duration) -> Bool {
  any outage in plan.outages {
    outage.site == server.site
      and (outage.seat else server.seat) == server.seat
      and is_during(outage.period, now)
  }
}

pub spec fn is_cut_off(plan: Plan, one: SiteId, other: SiteId, now: Duration) -> Bool {
  any cut in plan.cuts {
    cut.sites.has(one) != cut.sites.has(other) and is_during(cut.period, now)
  }
}

pub fn Plan.is_down(self, server: ServerId, now: Duration) -> Bool {
  claim result == is_stopped(self, server, now)

  @outages.any(outage => outage.is_down(server, now))
}

pub fn Plan.is_down_for_good(self, server: ServerId, now: Duration) -> Bool {
  @outages.any(outage => outage.is_down(server, now) and outage.period.until is none)
}

pub fn Plan.can_reach(self, from: SiteId, to: SiteId, now: Duration) -> Bool {
  claim result == not is_cut_off(self, from, to, now)

  not @cuts.any(cut => cut.separates(from, to, now))
}
