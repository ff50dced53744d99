// How a run ends: when it has finished, when it gives up, and why it gave up.
import ./audit { Audit, Breach }
import ./plan { Plan }
import ./roster { ServerId, SiteId, quorum, seats }
import ./transcript { Transcript }

pub type Ending = finished | stalled(Stall) | broken(Breach)

// What a run waits for, in this order. It has finished once there's none left.
pub type Undone =
  | commits      // Some request isn't committed anywhere.
  | catching_up  // Some honest server that isn't down for good hasn't committed them all.
  | answers      // Some line of the script isn't answered.

// Why a run gave up.
pub data Stall { undone: Undone, is_short_of_patience: Bool }

pub type Umpire {
  last_change: Duration,
  awaited: Deque<ServerId>,  // The honest servers, less any that it has stopped waiting for.
}

pub fn Umpire.new(plan: Plan) -> Umpire {
  liars = Set.of(plan.liars.map(each => each.server))
  servers = all_sites(plan).flat_map(servers_of)
  Umpire {
    last_change: plan.last_change(),
    awaited: Deque.of(servers.filter(id => not liars.has(id))),
  }
}

// The first thing that the run is still waiting for, or none if it has finished.
pub fn Umpire.undone(
  edit self,
  plan: Plan,
  audit: Audit,
  transcript: Transcript,
  now: Duration,
) -> Undone? {
  total = plan.workload.request_count()
  if audit.order.size < total { return :commits }
  while @awaited.first() is some(id) {
    if audit.progress_of(id).requests < total and not plan.is_down_for_good(id, now) {
      return :catching_up
    }

    @awaited.pop_front()
  }

  if transcript.is_all_answered() { none } else { :answers }
}

// The run gives up if it has no event due by this time.
pub fn Umpire.gives_up_at(self, plan: Plan, audit: Audit, transcript: Transcript) -> Duration {
  max(@last_change, max(audit.last_commit_at, transcript.last_answer_at)) + plan.patience
}

// Explains a run that gives up now.
pub fn Umpire.stall(
  edit self,
  plan: Plan,
  audit: Audit,
  transcript: Transcript,
  now: Duration,
) -> Stall {
  // Going down isn't an event. So if the last server that was behind has gone down for good since
  // the latest event, nothing is undone by now, but that server is what the run gave up on.
  undone = @undone(plan, audit, transcript, now) else :catching_up
  Stall { undone, is_short_of_patience: is_short_of_patience(plan, undone, transcript, now) }
}

// True if something was holding up a request that could still reach a working majority.
fn is_short_of_patience(plan: Plan, undone: Undone, transcript: Transcript, now: Duration) -> Bool {
  if not can_hold_up_requests(plan) or plan.loss == 100 { return false }
  homes = sites_that_reach_a_working_majority(plan, now)
  match plan.workload {
    // A generated request waits until it's committed, and can reach every site.
    :generated(_) => undone is :commits and homes.size > 0
    :scripted(_) =>
      transcript.exchanges.any(each => each.receipt is none and homes.has(each.line.home))
  }
}

// A fault can hold a request up, and so can a hold's roll call. With neither, nothing is holding it
// up, however little patience the run has.
fn can_hold_up_requests(plan: Plan) -> Bool {
  has_fault = plan.liars.size > 0 or plan.outages.size > 0 or plan.cuts.size > 0 or plan.loss > 0
  has_fault
    or (plan.workload is :scripted(lines) and lines.any(line => line.operation.action is :hold))
}

// The sites that one site can reach can also reach each other, since they're on its side of every
// cut.
fn sites_that_reach_a_working_majority(plan: Plan, now: Duration) -> Set<SiteId> {
  sites = all_sites(plan)
  working = sites.filter(site => is_working(plan, site, now))
  Set.of(sites.filter(from => working.count(to => plan.can_reach(from, to, now)) * 2 > plan.sites))
}

// A site works if three of its servers are honest and running.
fn is_working(plan: Plan, site: SiteId, now: Duration) -> Bool {
  running = servers_of(site).filter(id => not plan.is_down(id, now))
  running.count(id => not plan.liars.any(liar => liar.server == id)) >= quorum
}

fn all_sites(plan: Plan) -> List<SiteId> { List.filled_by(plan.sites, site => SiteId(site)) }

fn servers_of(site: SiteId) -> List<ServerId> { seats[..].map(seat => ServerId { site, seat }) }
