// The service: who holds each appointment, and the answer that each request got.
import ./request { Operation, Request }

pub type Answer = booked | taken_by(Text) | cancelled | not_yours | free | held_by(Text)

pub Answer is Shown {
  fn text(self) -> Text {
    match self {
      :booked => "booked"
      :taken_by(holder) => "taken by {holder}"
      :cancelled => "cancelled"
      :not_yours => "not yours"
      :free => "free"
      :held_by(holder) => "held by {holder}"
    }
  }
}

// What a server endorses for a client. It names the request, so it can't pass for another's answer.
pub data Reply { request: Request, answer: Answer }

// These say what an order of requests means, without the code that carries it out.
spec fn holder_after(order: [Request], appointment: Text) -> Text? {
  last = try order.last()
  before = holder_after(order[..order.size - 1], appointment)
  some(operation) = last.operation else return before
  if operation.appointment != appointment { return before }
  match operation.action {
    :book => before else operation.client
    :cancel => if before == operation.client { none } else { before }
    :who => before
  }
}

spec fn is_right(answer: Answer, operation: Operation, holder: Text?) -> Bool {
  match answer {
    :booked => operation.action is :book and holder is none
    :taken_by(name) => operation.action is :book and holder == name
    :cancelled => operation.action is :cancel and holder == operation.client
    :not_yours => operation.action is :cancel and holder != operation.client
    :free => operation.action is :who and holder is none
    :held_by(name) => operation.action is :who and holder == name
  }
}

// True if the order has this request at this position, and gives it this answer.
pub spec fn gives_at(order: [Request], position: Int, reply: Reply) -> Bool {
  0 <= position < order.size
    and order[position] == reply.request
    and reply.request.operation is some(operation)
    and is_right(
      reply.answer,
      operation.value,
      holder_after(order[..position], operation.appointment),
    )
}

pub spec fn gives(order: [Request], reply: Reply) -> Bool {
  any position in 0..order.size { gives_at(order, position, reply) }
}

pub proof fn answer_stands(shorter: [Request], longer: [Request], reply: Reply) {
  require shorter.is_prefix_of(longer), gives(shorter, reply)
  claim gives(longer, reply)
}

pub type Diary {
  holders: Map<Text, Text> = Map(),
  answers: Map<Request, Answer> = Map(),
  pub readonly order: ProofOnly<List<Request>> = proof_only([]),  // All that it has carried out.
}
  claim every appointment: Text {
    @holders.get(appointment) == holder_after(@order, appointment)
  }
  claim every request, answer in @answers { gives(@order, Reply { request, answer }) }
  claim every request in @order { request.operation is none or @answers.has(request) }

pub fn Diary.new() -> Diary { Diary {} }

// The answer that the request got when it was carried out, if it has been.
pub fn Diary.answer_to(self, request: Request) -> Answer? {
  claim if result is some(answer) {
    gives(@order, Reply { request, answer })
  } else {
    request.operation is none or not @order.has(request)
  }

  @answers.get(request)
}

// The answer that the operation would get if it came next.
pub fn Diary.preview(self, operation: Operation) -> Answer {
  claim is_right(result, operation, holder_after(@order, operation.appointment))

  holder = @holders.get(operation.appointment)
  match operation.action {
    :book => if holder is some(name) { :taken_by(name) } else { :booked }
    :cancel => if holder == operation.client { :cancelled } else { :not_yours }
    :who => if holder is some(name) { :held_by(name) } else { :free }
  }
}

// Takes the next request of the committed order, which never has one twice.
pub fn Diary.carry_out(edit self, request: Request) {
  claim @order == old @order + [request]

  // Nobody loses an appointment, except by cancelling it.
  claim every appointment, client in old @holders {
    @holders.get(appointment) == client
      or (request.operation is some(operation)
        and operation.value == Operation { client, action: :cancel, appointment })
  }

  spec before = @order
  if request.operation is some(operation) {
    answer = @preview(operation.value)
    if answer is :booked { @holders[operation.appointment] = operation.client }
    if answer is :cancelled { @holders.swap_remove(operation.appointment) }
    prove gives_at(before + [request], before.size, Reply { request, answer })
    @answers[request] = answer
  }

  @order = proof_only(@order + [request])
  prove every earlier, answer in old @answers {
    gives(@order, Reply { request: earlier, answer })
  } by {
    answer_stands(before, @order, Reply { request: earlier, answer })
  }
}
