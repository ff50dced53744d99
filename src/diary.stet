// The service: who holds each appointment, and the answer that each request got.
part proofs/diary

import ./request { Entry, Operation, Request }

// How long a hold stands. Every server has to use the same length.
pub type HoldLength = Duration where it > 0s

pub type Answer = booked | on_hold | taken_by(Text) | cancelled | not_yours | free | held_by(Text)

pub Answer is Shown {
  fn text(self) -> Text {
    match self {
      :booked => "booked"
      :on_hold => "on hold"
      :taken_by(holder) => "taken by {holder}"
      :cancelled => "cancelled"
      :not_yours => "not yours"
      :free => "free"
      :held_by(holder) => "held by {holder}"
    }
  }
}

// What a server endorses for a client. It names the request, so it can't pass for another's answer.
pub data Reply { request: Request, answer: Answer }

// A client's title to an appointment. A hold has the time when it was granted, and a booking has
// none.
data Title { client: Text, held_since: Duration? }

// These say what an order of requests means, without the code that carries it out.

pub spec fn sent_at(request: Request) -> Duration { request.operation?.sent_at else 0s }

// When the service took up the last request. That's its entry's time, but that's 0s until there's a
// hold, and a liar can hold back the leader's clock. So it's never before the request was sent, or
// before the one ahead of it.
pub spec fn moment_of(order: [Entry]) -> Duration {
  claim every entry in order { sent_at(entry.request) <= result }
  claim result == 0s
    or any entry in order { result == entry.time or result == sent_at(entry.request) }

  last = order.last() else return 0s
  max(moment_of(order[..order.size - 1]), max(last.time, sent_at(last.request)))
}

spec fn unless_lapsed(title: Title?, moment: Duration, length: Duration) -> Title? {
  if title?.held_since is some(since) and moment - since >= length { none } else { title }
}

// The latest title that was granted and not cancelled. It may have lapsed since.
spec fn title_after(order: [Entry], length: Duration, appointment: Text) -> Title? {
  last = try order.last()
  before = title_after(order[..order.size - 1], length, appointment)
  some(operation) = last.request.operation else return before
  if operation.appointment != appointment { return before }

  client = operation.client
  found = unless_lapsed(before, moment_of(order), length)
  match operation.action {
    :book if found is none or found?.client == client => Title { client, held_since: none }
    :hold if found is none => Title { client, held_since: moment_of(order) }
    :cancel if found?.client == client => none
    else => before
  }
}

spec fn is_right(answer: Answer, operation: Operation, found: Title?) -> Bool {
  holder = found?.client
  is_own_hold = holder == operation.client and found?.held_since is not none
  match answer {
    :booked => operation.action is :book and (holder is none or is_own_hold)
    :on_hold => operation.action is :hold and holder is none
    :taken_by(name) => holder == name
      and (operation.action is :hold or (operation.action is :book and not is_own_hold))
    :cancelled => operation.action is :cancel and holder == operation.client
    :not_yours => operation.action is :cancel and holder != operation.client
    :free => operation.action is :who and holder is none
    :held_by(name) => operation.action is :who and holder == name
  }
}

// The title that stands when the request at this position is taken up.
spec fn found_at(order: [Entry], length: Duration, position: Int, appointment: Text) -> Title? {
  require 0 <= position < order.size

  title = title_after(order[..position], length, appointment)
  unless_lapsed(title, moment_of(order[..position + 1]), length)
}

// True if the order has this request at this position, and gives it this answer.
pub spec fn gives_at(order: [Entry], length: Duration, position: Int, reply: Reply) -> Bool {
  0 <= position < order.size
    and order[position].request == reply.request
    and reply.request.operation is some(operation)
    and is_right(
      reply.answer,
      operation.value,
      found_at(order, length, position, operation.appointment),
    )
}

pub spec fn gives(order: [Entry], length: Duration, reply: Reply) -> Bool {
  any position in 0..order.size { gives_at(order, length, position, reply) }
}

pub proof fn answer_stands(shorter: [Entry], longer: [Entry], length: Duration, reply: Reply) {
  require shorter.is_prefix_of(longer), gives(shorter, length, reply)
  claim gives(longer, length, reply)
}

// These say what a client must never see, in terms of the answers alone.

pub spec fn is_same_appointment(one: Request, other: Request) -> Bool {
  one.operation is not none and one.operation?.appointment == other.operation?.appointment
}

pub spec fn is_cancelled_in(entries: [Entry], grant: Request) -> Bool {
  any each in entries {
    is_same_appointment(grant, each.request)
      and each.request.operation?.client == grant.operation?.client
      and each.request.operation?.action == :cancel
  }
}

// True if the answer fits the appointment's being with the client that sent `grant`.
pub spec fn finds_standing(reply: Reply, grant: Request) -> Bool {
  holder = grant.operation?.client
  match reply.answer {
    :taken_by(name) | :held_by(name) => holder == name
    :booked | :cancelled => reply.request.operation?.client == holder
    :not_yours => reply.request.operation?.client != holder
    :on_hold | :free => false
  }
}

pub spec fn finds_free(reply: Reply) -> Bool {
  reply.answer is :booked | :on_hold | :not_yours | :free
}

// True if a request between these positions books the appointment of the first, or holds it anew.
pub spec fn is_granted_again(order: [Entry], length: Duration, first: Int, last: Int) -> Bool {
  require 0 <= first < last <= order.size

  any between in first + 1..last {
    is_same_appointment(order[first].request, order[between].request)
      and (gives_at(order, length, between, Reply {
        request: order[between].request,
        answer: :booked,
      })
        or gives_at(order, length, between, Reply {
          request: order[between].request,
          answer: :on_hold,
        }))
  }
}

// Unless its client cancels it, a booking stands for ever, and a hold for its whole length from
// when it was first sent.
pub proof fn grant_stands(
  order: [Entry],
  length: Duration,
  first: Int,
  grant: Reply,
  last: Int,
  reply: Reply,
) {
  require gives_at(order, length, first, grant), gives_at(order, length, last, reply), first < last
  require is_same_appointment(grant.request, reply.request)
  require not is_cancelled_in(order[first + 1..last], grant.request)
  require grant.answer is :booked
    or (grant.answer is :on_hold and moment_of(order[..last + 1]) - sent_at(grant.request) < length)
  claim finds_standing(reply, grant.request)

  title_is_kept(order, length, first, grant, last)
}

// A request that's sent more than a hold's length after that hold was granted never finds it.
pub proof fn hold_lapses(
  order: [Entry],
  length: Duration,
  first: Int,
  grant: Reply,
  last: Int,
  reply: Reply,
) {
  require gives_at(order, length, first, grant), gives_at(order, length, last, reply), first < last
  require is_same_appointment(grant.request, reply.request), grant.answer is :on_hold
  require sent_at(reply.request) - moment_of(order[..first + 1]) > length
  require not is_granted_again(order, length, first, last)
  claim finds_free(reply)

  hold_is_not_extended(order, length, first, grant, last)
}

pub type Diary {
  pub readonly hold_length: HoldLength,
  now: Duration = 0s,                // When the latest request was taken up.
  titles: Map<Text, Title> = Map(),  // A hold that has lapsed stays here until it's replaced.
  answers: Map<Request, Answer> = Map(),
  pub readonly order: ProofOnly<List<Entry>> = proof_only([]),  // All that it has carried out.
}
  claim @now == moment_of(@order)
  claim every appointment: Text {
    @titles.get(appointment) == title_after(@order, @hold_length, appointment)
  }
  claim every request, answer in @answers { gives(@order, @hold_length, Reply { request, answer }) }
  claim every entry in @order {
    entry.request.operation is none or @answers.has(entry.request)
  }

pub fn Diary.new(hold_length: HoldLength) -> Diary { Diary { hold_length } }

// The answer that the request got when it was carried out, if it has been.
pub fn Diary.answer_to(self, request: Request) -> Answer? {
  claim if result is some(answer) {
    gives(@order, @hold_length, Reply { request, answer })
  } else {
    request.operation is none or every entry in @order { entry.request != request }
  }

  @answers.get(request)
}

fn Diary.standing_title(self, appointment: Str, moment: Duration) -> read Title? {
  title = try @titles.get(appointment)
  if title.held_since is some(since) and moment - since >= @hold_length { none } else { title }
}

// The answer that the operation would get if it came next, and were taken up at this moment.
pub fn Diary.preview(self, operation: Operation, moment: Duration) -> Answer {
  claim is_right(
    result,
    operation,
    unless_lapsed(title_after(@order, @hold_length, operation.appointment), moment, @hold_length),
  )

  some(title) = @standing_title(operation.appointment, moment) else return match operation.action {
    :book => :booked
    :hold => :on_hold
    :cancel => :not_yours
    :who => :free
  }

  is_own = title.client == operation.client
  match operation.action {
    :book if is_own and title.held_since is not none => :booked
    :book | :hold => :taken_by(title.client)
    :cancel => if is_own { :cancelled } else { :not_yours }
    :who => :held_by(title.client)
  }
}

// Takes the next request of the committed order, which never has one twice.
pub fn Diary.carry_out(edit self, entry: Entry) {
  claim @order == old @order + [entry]

  // Nobody loses an appointment, except by cancelling it or letting a hold run out.
  claim every appointment, title in old @titles {
    @titles.get(appointment)?.client == title.client
      or (title.held_since is some(since) and @now - since >= @hold_length)
      or (entry.request.operation is some(operation)
        and operation.client == title.client
        and operation.action is :cancel
        and operation.appointment == appointment)
  }

  // And a booking never turns into a hold.
  claim every appointment, title in old @titles {
    title.held_since is not none or @titles.get(appointment)?.held_since is none
  }

  spec before = @order
  request = entry.request
  moment = max(@now, max(entry.time, request.operation?.sent_at else 0s))
  if request.operation is some(operation) {
    answer = @preview(operation.value, moment)
    if answer is :booked | :on_hold {
      held_since = if answer is :on_hold { some(moment) } else { none }
      @titles[operation.appointment] = Title { client: operation.client, held_since }
    }

    if answer is :cancelled { @titles.swap_remove(operation.appointment) }
    prove gives_at(before + [entry], @hold_length, before.size, Reply { request, answer })
    @answers[request] = answer
  }

  @now = moment
  @order = proof_only(@order + [entry])
  prove every earlier, answer in old @answers {
    gives(@order, @hold_length, Reply { request: earlier, answer })
  } by {
    answer_stands(before, @order, @hold_length, Reply { request: earlier, answer })
  }
}
