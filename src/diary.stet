// The service: who holds each appointment, and the answer that each request got.
import ./request { Operation, Request }

pub type Answer = booked | taken_by(Text) | cancelled | not_yours | free | held_by(Text)

pub Answer is Shown {
  fn text(self) -> Text {
    match self {
      :booked => "booked"
      :taken_by(holder) => "taken by {holder}"
      :cancelled => "cancelled"
      :not_yours => "not yours"
      :free => "free"
      :held_by(holder) => "held by {holder}"
    }
  }
}

// What a server endorses for a client. It names the request, so it can't pass for another's answer.
pub data Reply { request: Request, answer: Answer }

pub type Diary { holders: Map<Text, Text> = Map(), answers: Map<Request, Answer> = Map() }

pub fn Diary.new() -> Diary { Diary {} }

// The answer that the request got when it was carried out, if it has been.
pub fn Diary.answer_to(self, request: Request) -> Answer? { @answers.get(request) }

// The answer that the operation would get if it came next.
pub fn Diary.preview(self, operation: Operation) -> Answer {
  holder = @holders.get(operation.appointment)
  match operation.action {
    :book => if holder is some(name) { :taken_by(name) } else { :booked }
    :cancel => if holder == operation.client { :cancelled } else { :not_yours }
    :who => if holder is some(name) { :held_by(name) } else { :free }
  }
}

// Takes the next request of the committed order, which never has one twice.
pub fn Diary.carry_out(edit self, request: Request) {
  some(operation) = request.operation else return
  answer = @preview(operation.value)
  if answer is :booked { @holders[operation.appointment] = operation.client }
  if answer is :cancelled { @holders.swap_remove(operation.appointment) }
  @answers[request] = answer
}
