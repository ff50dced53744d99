// The command line, and the plan that it asks for.
import cli
import ./faults { Corruption, Cut, Outage }
import ./plan { Percent, Plan, Span }
import ./roster { SiteCount }

const usual = Plan {}

// Simulates sites of four servers that agree on an order of requests, and prints that order.
pub data Options {
  sites: SiteCount = usual.sites,   // how many sites there are
  requests: Size = usual.requests,  // how many requests the clients send, to each site in turn
  interval: Span = usual.interval,  // the time from one request to the next
  liars: List<Corruption> = [],     // make a server silent, two-faced, forger, staller or erratic
  outages: List<Outage> = [],       // stop a site or a server, as in 2, 2.4@1s.. or 2@1s..5s
  cuts: List<Cut> = [],             // cut some sites off from the rest, as in 3 or 1,2@1s..5s
  loss: Percent = usual.loss,       // lose this percentage of all messages
  // give up after this long with no commit and nothing left to happen
  patience: Span = usual.patience,
  seed: Int = usual.seed,  // the same seed gives the same run
  trace: Bool = false,     // also print each certificate that a site sends
}
  where liars.all(liar => liar.server.site < sites), "--liar names a site that doesn't exist",
    Set.of(liars.map(liar => liar.server)).size == liars.size, "--liar names a server twice",
    outages.all(outage => outage.site < sites), "--outage names a site that doesn't exist",
    cuts.all(cut => cut.sites.all(site => site < sites)), "--cut names a site that doesn't exist"

pub Options is cli.Cli {
  liars as "--liar SERVER=HOW",
  outages as "--outage WHO@WHEN",
  cuts as "--cut SITES@WHEN",
  loss as "--loss PERCENT"
}

pub fn Options.plan(self) -> Plan {
  Plan {
    sites: @sites,
    requests: @requests,
    interval: @interval,
    liars: @liars,
    outages: @outages,
    cuts: @cuts,
    loss: @loss,
    patience: @patience,
    seed: @seed,
    trace: @trace,
  }
}
