// The requests that a site has heard of, and which of those it has still to commit.
import ./paxos { has_no_repeats }
import ./request { Request }

type Status = pending | committed

// Every request that the site has heard of. It may first hear of one when it commits it.
type Register { statuses: Map<Request, Status> = Map(), has_hold: Bool = false }

fn Register.record(edit self, request: Request, status: Status) {
  @statuses[request] = status
  if request.is_hold() { @has_hold = true }
}

fn Register.has_committed(self, request: Request) -> Bool { @statuses.get(request) == :committed }

// A request that isn't committed yet, and when the site learned of it.
pub data Pending { request: Request, since: Duration }

// Taking a request out of the queue means visiting all the others, which a site that's catching up
// mustn't do for each commit. So committed ones stay until `pending` has to visit them all anyway.
pub type Backlog {
  register: Register = Register {},
  queue: List<Pending> = [],  // Oldest first.
  front: Size = 0,            // Where the first one that's still pending is.
  needs_sweep: Bool = false,
}
  claim every each in @queue { @register.statuses.has(each.request) }
  claim has_no_repeats(@queue.map(each => each.request))
  claim @needs_sweep or every each in @queue { not @register.has_committed(each.request) }
  claim @front <= @queue.size
  claim if @queue.get(@front) is some(first) { not @register.has_committed(first.request) }

pub fn Backlog.new() -> Backlog { Backlog {} }

pub spec fn Backlog.has_committed(self, request: Request) -> Bool {
  @register.has_committed(request)
}

// True if any of its requests is a hold, whether that's pending or committed.
pub fn Backlog.has_hold(self) -> Bool { @register.has_hold }

// Returns true if the request is new.
pub fn Backlog.add(edit self, request: Request, now: Duration) -> Bool {
  claim every each: Request { @has_committed(each) == (old self).has_committed(each) }

  if @register.statuses.has(request) { return false }
  @register.record(request, :pending)
  @queue.push(Pending { request, since: now })
  true
}

pub fn Backlog.commit(edit self, requests: [Request]) {
  claim every each: Request {
    @has_committed(each) == ((old self).has_committed(each) or requests.has(each))
  }

  @needs_sweep = true
  for request in requests { @register.record(request, :committed) }
  while @queue.get(@front) is some(first) and @register.has_committed(first.request) { @front += 1 }
}

// The request that has been pending for longest.
pub fn Backlog.oldest(self) -> read Pending? {
  claim if result is some(first) { not @has_committed(first.request) }

  @queue.get(@front)
}

// All of the pending requests, oldest first.
pub fn Backlog.pending(edit self) -> List<Pending> {
  claim every each in result { not @has_committed(each.request) }
  claim has_no_repeats(result.map(each => each.request))
  claim every each: Request { @has_committed(each) == (old self).has_committed(each) }

  if @needs_sweep {
    @queue.retain(each => not @register.has_committed(each.request))
  }

  @needs_sweep = false
  @front = 0
  @queue
}
