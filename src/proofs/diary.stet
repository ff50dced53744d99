// What becomes of a title, from the request that got it to some later position.
part of diary

proof fn title_is_kept(order: [Entry], length: Duration, first: Int, grant: Reply, last: Int) {
  require gives_at(order, length, first, grant), first < last <= order.size
  require not is_cancelled_in(order[first + 1..last], grant.request)
  require grant.answer is :booked
    or (grant.answer is :on_hold and moment_of(order[..last]) - sent_at(grant.request) < length)
  decreases last
  claim grant.request.operation is some(operation)
    and title_after(order[..last], length, operation.appointment) is some(title)
    and title.client == operation.client
    and if title.held_since is some(since) {
      grant.answer is :on_hold and since >= operation.sent_at
    }

  if last > first + 1 { title_is_kept(order, length, first, grant, last - 1) }
}

proof fn hold_is_not_extended(
  order: [Entry],
  length: Duration,
  first: Int,
  grant: Reply,
  last: Int,
) {
  require gives_at(order, length, first, grant), first < last <= order.size
  require grant.answer is :on_hold, not is_granted_again(order, length, first, last)
  decreases last
  claim grant.request.operation is some(operation)
    and if title_after(order[..last], length, operation.appointment) is some(title) {
      title.held_since == moment_of(order[..first + 1])
    }

  if last > first + 1 { hold_is_not_extended(order, length, first, grant, last - 1) }
}
