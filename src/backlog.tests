import ./fixtures { by_ann }

type Number = Int where 0 <= it < 6
type Change = add(Number) | commit(List<Number>) | list

// Request 0 is a hold.
fn numbered(number: Size) -> Request {
  if number == 0 { by_ann(0, :hold) } else { Request.issue(number) }
}

test "a backlog agrees with a plain list, whenever it's swept" (changes: List<Change>) {
  var backlog = Backlog(), waiting = List<Pending>(), heard = Set<Size>()
  for at, change in changes {
    match change {
      :add(number) => {
        is_new = heard.add(number)
        expect backlog.add(numbered(number), 1s * at) == is_new
        if is_new {
          waiting.push(Pending { request: numbered(number), since: 1s * at })
        }
      }
      :commit(numbers) => {
        backlog.commit(numbers.map(number => numbered(number)))
        for number in numbers { heard.add(number) }
        waiting.retain(each => not numbers.any(number => number == each.request.number))
      }
      :list => expect backlog.pending() == waiting
    }

    expect backlog.oldest() == waiting.first()
    expect backlog.has_hold() == heard.has(0)
  }
}
