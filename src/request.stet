// A client's request. Its fields can only be set here, which stands in for the client's signature:
// a liar can repeat, reorder or hide a request, but can't make one up or change it.

pub type Action = book | cancel | who | hold

pub data Operation {
  client: Text,
  action: Action,
  appointment: Text,
  sent_at: Duration = 0s,  // Its client sets this when it first sends it, and retries keep it.
}

pub type Request {
  pub readonly number: Size,
  pub readonly operation: Frozen<Operation>?,  // A generated request has none, and gets no answer.
}

pub fn Request.issue(number: Size, take operation: Frozen<Operation>? = none) -> Request {
  Request { number, operation }
}

pub fn Request.client(self) -> Str {
  some(operation) = @operation else panic("a generated request has no client")
  operation.client
}

pub fn Request.is_hold(self) -> Bool { @operation?.action == :hold }

// A position in the committed order. `time` is its batch's, which is when the leader proposed it,
// or 0s if that leader hadn't yet heard of any hold (see timekeeper.stet).
pub data Entry { request: Request, time: Duration }
