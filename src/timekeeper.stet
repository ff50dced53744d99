// How a hold gets its time.
//
// A hold runs from the time of its batch, which is the leader's clock when it first proposes that
// batch. Once any site has accepted the batch, later ballots may have to keep its time. So a leader
// takes two precautions against fixing a time at which nothing could be granted:
// - It keeps a hold back until a majority has answered a roll call.
// - It accepts its own proposal only when that makes a majority. If it's cut off just after the
//   roll call, its lone vote then binds no later ballot.
import ./backlog { Pending }
import ./paxos { Batch }
import ./roster { SiteCount, SiteId }

// The answers to a roll call are good for this long after the call, or sites that were never within
// reach together could add up to a majority.
const roll_call_life = 500ms

// What a leader does next about a hold that it's keeping back.
pub type FollowUp =
  | call_roll
  // A lone site is its own majority, so no answer will come to wake it. It still waits for a new
  // step, since this one may have been stuck for hours.
  | take_step

// What a leader may propose now, and how.
pub data Draft {
  batch: Batch,
  // How many other sites have to accept it before the leader does.
  acceptances_before_own: Size = 0,
  follow_up: FollowUp? = none,
}

type RollCall { at: Duration, present: Set<SiteId> }

// Each campaign has its own, so a roll call never outlasts its leader's time in office.
pub type Timekeeper { site: SiteId, site_count: SiteCount, roll_call: RollCall? = none }

pub fn Timekeeper.new(site: SiteId, site_count: SiteCount) -> Timekeeper {
  Timekeeper { site, site_count }
}

// `has_hold` says whether the site has ever heard of a hold.
pub fn Timekeeper.draft(edit self, pending: [Pending], has_hold: Bool, now: Duration) -> Draft {
  claim result.batch.requests.is_prefix_of(pending.map(each => each.request))
  claim result.batch.time == if has_hold { now } else { 0s }

  // Until there's a hold, no answer depends on the time, so a batch has none and needs no
  // precautions. From then on every batch has one, since any request may find a hold lapsed.
  if not has_hold { return Draft { batch: batch_of(pending, 0s) } }

  if @roll_call is some(call) and now - call.at > roll_call_life { @roll_call = none }
  kept_back = pending.find_where(each => not @is_cleared(each))
  Draft {
    batch: batch_of(pending[..kept_back else pending.size], now),
    acceptances_before_own: @site_count / 2,
    follow_up: if kept_back is none { none } else { @start_roll_call(now) },
  }
}

// Takes a site's answer to the roll call that was made at this time.
pub fn Timekeeper.mark_present(edit self, site: SiteId, at: Duration) {
  if edit @roll_call is some(call) and call.at == at { call.present.add(site) }
}

fn batch_of(pending: [Pending], time: Duration) -> Batch {
  Batch { time, requests: pending.map(each => each.request) }
}

// A hold needs a majority's answers to a roll call that was made after the leader got it.
fn Timekeeper.is_cleared(self, pending: Pending) -> Bool {
  not pending.request.is_hold()
    or (@roll_call is some(call) and call.at >= pending.since and @is_answered(call))
}

fn Timekeeper.is_answered(self, call: RollCall) -> Bool { call.present.size * 2 > @site_count }

// Does nothing while its latest roll call may still be answered.
fn Timekeeper.start_roll_call(edit self, now: Duration) -> FollowUp? {
  if @roll_call is some(call) and not @is_answered(call) { return none }
  @roll_call = RollCall { at: now, present: Set.of([@site]) }
  if @site_count > 1 { :call_roll } else { :take_step }
}
