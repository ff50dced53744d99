// What happens in a simulated run, apart from what's left to chance.
import ./roster { SiteCount }

pub type Span = Duration where it >= 0s, "can't be negative"

pub data Plan {
  sites: SiteCount = 3,
  requests: Size = 6,
  interval: Span = 200ms,  // The time from one request to the next.
  // How long a run goes on with nothing committed and nothing left to happen.
  patience: Span = 30s,
  seed: Int = 1,
}

// Requests are numbered from 1.
pub fn Plan.sent_at(self, number: Size) -> Duration { @interval * (number - 1) }

// The time of the last thing that the plan brings about.
pub fn Plan.last_change(self) -> Duration { @sent_at(max(@requests, 1)) }
