import ./request { Action }

// Carries out all of the operations, and only then looks up their answers.
fn answers(operations: [(Str, Action, Str)]) -> List<Text> {
  var diary = Diary(), requests = List<Request>()
  for at, (client, action, appointment) in operations {
    requests.push(Request.issue(at + 1, Frozen.of(Operation { client, action, appointment })))
    diary.carry_out(requests[at])
  }

  requests.map(request => "{diary.answer_to(request) else panic("no answer")}")
}

test "a booked appointment is taken, even for its holder" {
  expect answers([("ann", :book, "mon"), (each("ann", "bob"), :book, "mon"), ("cy", :who, "mon")])
    == ["booked", "taken by ann", "held by ann"]
}

test "only its holder can cancel an appointment, which is then free again" {
  expect answers([
    ("ann", :cancel, "mon"),
    ("ann", :book, "mon"),
    ("bob", :cancel, "mon"),
    ("ann", :cancel, "mon"),
    ("ann", :who, "mon"),
    ("bob", :book, "mon"),
  ]) == ["not yours", "booked", "not yours", "cancelled", "free", "booked"]
}

test "one appointment has no bearing on another" {
  expect answers([("ann", :book, "mon"), ("ann", :cancel, "tue"), ("ann", :book, "tue")])
    == ["booked", "not yours", "booked"]
}

test "a generated request gets no answer" {
  var diary = Diary()
  diary.carry_out(Request.issue(1))
  expect diary.answer_to(Request.issue(1)) is none
}
