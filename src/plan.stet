// What happens in a simulated run, apart from what's left to chance.
import cli
import ./roster { SiteCount }

pub type Span = Duration where it >= 0s

// Simulates sites of four servers that agree on an order of requests, and prints that order.
pub data Plan {
  sites: SiteCount = 3,    // how many sites there are
  requests: Size = 6,      // how many requests the clients send, to each site in turn
  interval: Span = 200ms,  // the time from one request to the next
  patience: Span = 30s,    // give up after this long with no commit and nothing left to happen
  seed: Int = 1,           // the same seed gives the same run
}

pub Plan is cli.Cli

// Requests are numbered from 1.
pub fn Plan.sent_at(self, number: Size) -> Duration { @interval * (number - 1) }

// The time of the last thing that the plan brings about.
pub fn Plan.last_change(self) -> Duration { @sent_at(max(@requests, 1)) }
