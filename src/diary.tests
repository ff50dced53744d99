import ./fixtures { by_ann }
import ./request { Action }

// Carries out all of the operations, and only then looks up their answers.
fn answers_to(operations: [Operation]) -> List<Text> {
  var diary = Diary(10s), requests = List<Request>()
  for at, operation in operations {
    requests.push(Request.issue(at + 1, Frozen.of(operation)))
    diary.carry_out(Entry { request: requests[at], time: 0s })
  }

  requests.map(request => "{diary.answer_to(request) else panic("no answer")}")
}

fn answers(operations: [(Str, Action, Str)]) -> List<Text> {
  answers_to(operations.map(((client, action, appointment)) => Operation {
    client,
    action,
    appointment,
  }))
}

// These are all about one appointment.
fn timed_answers(operations: [(Duration, Str, Action)]) -> List<Text> {
  answers_to(operations.map(((sent_at, client, action)) => Operation {
    client,
    action,
    appointment: "mon",
    sent_at,
  }))
}

test "a booked appointment is taken, even for its holder" {
  expect answers([("ann", :book, "mon"), (each("ann", "bob"), :book, "mon"), ("cy", :who, "mon")])
    == ["booked", "taken by ann", "held by ann"]
}

test "only its holder can cancel an appointment, which is then free again" {
  expect answers([
    ("ann", :cancel, "mon"),
    ("ann", :book, "mon"),
    ("bob", :cancel, "mon"),
    ("ann", :cancel, "mon"),
    ("ann", :who, "mon"),
    ("bob", :book, "mon"),
  ]) == ["not yours", "booked", "not yours", "cancelled", "free", "booked"]
}

test "one appointment has no bearing on another" {
  expect answers([("ann", :book, "mon"), ("ann", :cancel, "tue"), ("ann", :book, "tue")])
    == ["booked", "not yours", "booked"]
}

test "a generated request gets no answer" {
  var diary = Diary(10s)
  diary.carry_out(Entry { request: Request.issue(1), time: 0s })
  expect diary.answer_to(Request.issue(1)) is none
}

test "while a hold stands, the appointment is its client's" {
  expect timed_answers([
    (0s, "ann", :hold),
    (1s, "bob", :who),
    (2s, "bob", :book),
    (3s, "bob", :hold),
    (4s, "bob", :cancel),
    (5s, "ann", :cancel),
    (6s, "bob", :hold),
  ])
    == [
      "on hold", "held by ann", "taken by ann", "taken by ann", "not yours", "cancelled", "on hold",
    ]
}

test "a hold lapses after exactly its length, and asking again extends nothing" {
  expect timed_answers([
    (1s, "ann", :hold),
    (9s, "ann", :hold),
    (11s - 1us, "bob", :who),
    (11s, "bob", :who),
  ]) == ["on hold", "taken by ann", "held by ann", "free"]
}

test "after a lapse, the holder is like any other client" {
  (action, answer): (Action, Str) =
    each((:cancel, "not yours"), (:book, "booked"), (:hold, "on hold"), (:who, "free"))
  expect timed_answers([(0s, "ann", :hold), (10s, each("ann", "bob"), action)])
    == ["on hold", answer]
}

test "its holder's book makes a hold an ordinary booking, which never lapses" {
  expect timed_answers([
    (0s, "ann", :hold),
    (9s, "ann", :book),
    (9s, "ann", :book),
    (9s, "ann", :hold),
    (100_000h, "bob", :hold),
  ]) == ["on hold", "booked", "taken by ann", "taken by ann", "taken by ann"]
}

test "a request that was overtaken doesn't bring back a hold, and its own isn't cut short" {
  expect timed_answers([
    (0s, "ann", :hold),
    (12s, "bob", :who),
    (3s, "cy", :hold),
    (21s, "bob", :who),
  ]) == ["on hold", "free", "on hold", "held by cy"]
}

// What `who` answers after a hold. Each of the two was first sent, and proposed, at these times.
fn who_after_hold(hold: (Duration, Duration), who: (Duration, Duration)) -> Answer? {
  var diary = Diary(10s), answer: Answer? = none
  for at, (action, (sent_at, time)) in [(Action.hold, hold), (Action.who, who)] {
    request = by_ann(at + 1, action, sent_at)
    diary.carry_out(Entry { request, time })
    answer = diary.answer_to(request)
  }

  answer
}

test "a request is taken up when it's proposed, and not when it was sent" {
  expect who_after_hold((0s, 5s), (14s, 14s)) == :held_by("ann")
  expect who_after_hold((0s, 5s), (6s, 15s)) == :free
}

test "a leader's slow clock neither cuts a hold short nor keeps it standing" {
  expect who_after_hold((20s, 0s), (29s, 29s)) == :held_by("ann")
  expect who_after_hold((20s, 20s), (30s, 20s)) == :free
}
