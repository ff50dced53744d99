// A run that survives its liars shows nothing unless they really lie.
import ./fixtures { by_ann, key, vote_for }

const peer = ServerId { site: 0, seat: 1 }
const step = Step { time: 1s, inputs: [] }

fn honest_offer() -> Offer {
  Offer { number: 0, round: 0, step: Frozen.of(step), grounds: none }
}

// What a liar sends over 1,000 turns, in each of which its Server would send this message.
fn distorted(strategy: Strategy, message: Message) -> List<Message> {
  own = key(0, 0)
  inner = Server(own, 2, 10s)
  var liar = Liar(strategy, own, [own], 2, random.new(1)), sent = List<Message>()
  liar.overhear_request(Request.issue(1))
  for _ in 0..1000 {
    for each in liar.distort(inner, [Packet { to: peer, message }]) { sent.push(each.message) }
  }

  sent
}

fn steps_offered(strategy: Strategy) -> List<Step> {
  distorted(strategy, :agreement(:offer(honest_offer()))).map(message => {
    :agreement(:offer(offer)) = message else panic("not an offer")
    copy offer.step.value
  })
}

fn has_forgery(offered: Step) -> Bool {
  offered.inputs is [:dispatch(certificate)] and not certificate.is_from(certificate.statement.from)
}

expect steps_offered(:silent).is_empty()

test "a two-faced liar offers the true step to some, and another to others" {
  offered = steps_offered(:two_faced)
  expect offered.has(step) and offered.any(each => each != step)
}

test "a forger offers forged dispatches, and some steps from the future" {
  offered = steps_offered(:forger)
  expect offered.all(has_forgery) and offered.any(each => each.time > step.time)
}

test "a staller offers steps from the past, and calls for far-off rounds in place of voting" {
  expect steps_offered(:staller) == List.filled(1000, Step { time: 0s, inputs: [] })

  vote = vote_for(:prepare, 0, step.time)
  sent = distorted(:staller, :agreement(:vote(key(0, 0).endorse(vote))))
  expect sent.size == 1000
    and sent.all(each => each is :agreement(:complain(Complaint { round: 1000, .. })))
}

test "an erratic liar is by turns honest, silent, two-faced, a forger and a staller" {
  offered = steps_offered(:erratic)
  expect offered.has(step) and offered.size < 1000
  expect offered.any(each => each.time == step.time - 1us)
  expect offered.any(has_forgery) and offered.any(each => each.time == 0s)
}

// What a liar tells a client that asks 1,000 times, if the true answer is always `free`. The
// other liar is at another site.
fn answers_sent(strategy: Strategy) -> List<List<Text>> {
  own = key(0, 0)
  inner = Server(own, 2, 10s)
  var liar = Liar(strategy, own, [own, key(1, 2)], 2, random.new(1))

  List.filled_by(1000, at => {
    request = by_ann(at + 1, :who)
    liar.overhear_request(request)
    _ = liar.distort(inner, [])
    liar.mislead(inner, [own.endorse(Reply { request, answer: :free })]).map(each => {
      age = if each.statement.request == request { "" } else { "old " }
      "{each.signer} {age}{each.statement.answer}"
    })
  })
}

const forged_answers: List<Text> = [
  "1.1 held by ann", "2.3 held by ann", "1.1 held by ann", "2.3 held by ann",
]

test "each kind of liar misleads clients in its own way" {
  (strategy, kinds): (Strategy, List<List<Text>>) = each(
    (:silent, [[]]),
    (:two_faced, [["1.1 free"], ["1.1 held by ann"]]),
    (:forger, [forged_answers]),
    (:staller, [[], ["1.1 old free"]]),
    (:erratic, [[], ["1.1 free"], ["1.1 held by ann"], ["1.1 old free"], forged_answers]),
  )

  expect Set.of(answers_sent(strategy)) == Set.of(kinds)
}
