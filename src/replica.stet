// A server's copy of its site, and what the server may endorse for other sites.
//
// It endorses exactly the dispatches that come of its steps. Those depend on the steps alone, so
// servers that take the same steps endorse the same dispatches.
import ./endorsement { Endorsement, Key }
import ./roster { SiteCount, SiteId }
import ./site { Dispatch, Site, Step, delivers, has_one_per_destination, is_truthful }

pub type Replica {
  pub readonly key: Key,
  pub readonly site: Site,

  // All the steps that it has taken, and all that it has ever endorsed.
  pub readonly steps: ProofOnly<List<Step>> = proof_only([]),
  pub readonly endorsed: ProofOnly<List<Dispatch>> = proof_only([]),
}
  claim @site.id == @key.owner.site and @site.steps_taken == @steps.size

  // Its copy of the site is what its steps make of a new one.
  claim replay(@site.id, @site.voter.member.site_count, @steps) is some(snapshot)
    and identical(snapshot.site, @site)

  // It endorses all that its site says in those steps, and nothing else.
  claim every dispatch: Dispatch {
    @endorsed.has(dispatch) == is_sent(@site.id, @site.voter.member.site_count, @steps, dispatch)
  }

  // It never takes back a step, an endorsement or a commit.
  claim every method { @continues(old self) }

pub spec fn Replica.continues(self, earlier: Replica) -> Bool {
  earlier.steps.is_prefix_of(@steps)
    and earlier.endorsed.is_prefix_of(@endorsed)
    and @site.voter.member.continues(earlier.site.voter.member)
}

pub fn Replica.new(take key: Key, site_count: SiteCount) -> Replica {
  Replica { site: Site(key.owner.site, site_count), key }
}

pub fn Replica.take_step(edit self, step: Step) -> List<Endorsement<Frozen<Dispatch>>> {
  claim @steps == old @steps + [step]
  claim @endorsed == old @endorsed + result.map(each => each.statement.value)

  dispatches = @site.take_step(step)
  @steps = proof_only(@steps + [step])
  @endorsed = proof_only(@endorsed + dispatches)
  dispatches.map(dispatch => @key.endorse(Frozen.of(dispatch)))
}

// A site just after a step, and what it said in that step.
pub data Snapshot { site: Site, dispatches: List<Dispatch> }

// Proofs call the real code through these two. To a proof, each is none if that code doesn't
// return.
fn first_snapshot(id: SiteId, site_count: SiteCount) -> Snapshot? {
  Snapshot { site: Site(id, site_count), dispatches: [] }
}

fn next_snapshot(before: Site, step: Step) -> Snapshot? {
  var site = copy before
  dispatches = site.take_step(step)
  Snapshot { site, dispatches }
}

// A new site, just after it has taken these steps.
pub spec fn replay(id: SiteId, site_count: SiteCount, steps: [Step]) -> Snapshot? {
  last = steps.last() else return first_snapshot(id, site_count)
  before = try replay(id, site_count, steps[..steps.size - 1])
  next_snapshot(before.site, last)
}

pub spec fn is_sent(id: SiteId, site_count: SiteCount, steps: [Step], dispatch: Dispatch) -> Bool {
  dispatch.step < steps.size
    and replay(id, site_count, steps[..dispatch.step + 1]) is some(snapshot)
    and snapshot.dispatches.has(dispatch)
}

// A site's voter only ever adds to what it had said and committed after fewer steps.
pub proof fn replay_continues(id: SiteId, site_count: SiteCount, steps: [Step], fewer: Int) {
  require replay(id, site_count, steps) is not none, 0 <= fewer <= steps.size
  decreases steps.size
  claim replay(id, site_count, steps) is some(snapshot)
    and replay(id, site_count, steps[..fewer]) is some(earlier)
    and snapshot.site.voter.member.continues(earlier.site.voter.member)

  if fewer < steps.size {
    replay_continues(id, site_count, steps[..steps.size - 1], fewer)
  }
}

// In a step, a site hears only certified messages, and says only what's true of it.
pub proof fn last_step_is_faithful(id: SiteId, site_count: SiteCount, steps: [Step]) {
  require replay(id, site_count, steps) is not none, steps.size > 0
  claim replay(id, site_count, steps) is some(snapshot)
    and replay(id, site_count, steps[..steps.size - 1]) is some(before)
    and (every message in snapshot.site.voter.heard {
      before.site.voter.heard.has(message) or delivers(steps[steps.size - 1], message)
    })
    and has_one_per_destination(snapshot.dispatches)
    and every dispatch in snapshot.dispatches {
      is_truthful(dispatch, snapshot.site.voter.member, before.site.steps_taken)
    }
}

// A site's clock is no later than its steps.
pub proof fn replay_is_past(id: SiteId, site_count: SiteCount, steps: [Step], now: Duration) {
  require replay(id, site_count, steps) is not none, now >= 0s
  require every step in steps { step.time <= now }
  decreases steps.size
  claim replay(id, site_count, steps) is some(snapshot) and snapshot.site.voter.now <= now

  if steps.size > 0 { replay_is_past(id, site_count, steps[..steps.size - 1], now) }
}
