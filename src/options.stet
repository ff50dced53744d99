// The command line, and the plan that it asks for.
import cli
import io
import ./diary { HoldLength }
import ./faults { Corruption, Cut, Outage }
import ./plan { Percent, Plan, Series, Span, Workload }
import ./roster { SiteCount }
import ./script

const usual = Plan {}
const usual_series = Series {}

// Simulates sites of four servers that agree on an order of requests, and prints that order.
pub data Options {
  sites: SiteCount = usual.sites,  // how many sites there are
  // `requests`, `interval` and `hold` have no defaults here, so that it's plain if they were given.
  requests: Size? = none,          // how many requests to generate, for each site in turn, if not 6
  interval: Span? = none,          // the time from one generated request to the next, if not 200ms
  clients: cli.File? = none,       // take the requests from lines such as: 1.5s ann 2 book mon-9
  hold: HoldLength? = none,        // how long a client's hold stands, if not 10s
  liars: List<Corruption> = [],    // make a server silent, two-faced, forger, staller or erratic
  outages: List<Outage> = [],      // stop a site or a server, as in 2, 2.4@1s.. or 2@1s..5s
  cuts: List<Cut> = [],            // cut some sites off from the rest, as in 3 or 1,2@1s..5s
  loss: Percent = usual.loss,      // lose this percentage of all messages
  // give up after this long with no commit or answer, and nothing left to happen
  patience: Span = usual.patience,
  seed: Int = usual.seed,  // the same seed gives the same run
  trace: Bool = false,     // also print each certificate that a site sends
  answers: Bool = false,   // print only the answer to each of the clients' requests
}
  where liars.all(liar => liar.server.site < sites), "--liar names a site that doesn't exist",
    Set.of(liars.map(liar => liar.server)).size == liars.size, "--liar names a server twice",
    outages.all(outage => outage.site < sites), "--outage names a site that doesn't exist",
    cuts.all(cut => cut.sites.all(site => site < sites)), "--cut names a site that doesn't exist",
    clients is none or requests is none, "--clients can't be used with --requests",
    clients is none or interval is none, "--clients can't be used with --interval",
    hold is none or clients is not none, "--hold needs --clients",
    not answers or clients is not none, "--answers needs --clients",
    not (answers and trace), "--answers can't be used with --trace"

pub Options is cli.Cli {
  clients as "--clients FILE",
  liars as "--liar SERVER=HOW",
  outages as "--outage WHO@WHEN",
  cuts as "--cut SITES@WHEN",
  loss as "--loss PERCENT"
}

fn Options.workload(self) -> Workload {
  if @clients is some(file) {
    return :scripted(script.parse(io.read(file.path()).utf8_lossy(), @sites))
  }

  :generated(Series {
    count: @requests else usual_series.count,
    interval: @interval else usual_series.interval,
  })
}

// Reads the file of clients, if there is one.
pub fn Options.plan(self) -> Plan {
  Plan {
    sites: @sites,
    workload: @workload(),
    hold: @hold else usual.hold,
    liars: @liars,
    outages: @outages,
    cuts: @cuts,
    loss: @loss,
    patience: @patience,
    seed: @seed,
    trace: @trace,
  }
}
