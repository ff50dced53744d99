// How a server answers its clients. It carries out the committed requests in order, and endorses
// the answer to each one that it's asked about.
import ./diary { Diary, Reply }
import ./endorsement { Endorsement, Key }
import ./paxos { Decision }
import ./request { Request }

pub type Clerk {
  key: Key,
  pub readonly diary: Diary = Diary(),
  slots_done: Size = 0,
  waiting: Set<Request> = Set(),  // It was asked about these before it had carried them out.
  due: List<Request> = [],        // It can answer these now.
}

pub fn Clerk.new(take key: Key) -> Clerk { Clerk { key } }

pub fn Clerk.ask(edit self, request: Request) {
  if request.operation is none { return }
  if @diary.answer_to(request) is none { @waiting.add(request) } else { @due.push(request) }
}

// Catches up with its server's log, and returns the answers to send.
pub fn Clerk.serve(edit self, log: [Decision]) -> List<Endorsement<Reply>> {
  for decision in log[@slots_done..] {
    for request in decision.proposal.batch {
      @diary.carry_out(request)
      if @waiting.swap_remove(request) { @due.push(request) }
    }
  }

  @slots_done = log.size
  replace(edit @due, []).map(request => {
    answer = @diary.answer_to(request) else panic("only a request that's carried out is due")
    @key.endorse(Reply { request, answer })
  })
}
