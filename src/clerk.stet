// How a server answers its clients. It carries out the committed requests in order, and endorses
// the answer to each one that it's asked about.
import ./diary { Diary, HoldLength, Reply, answer_stands, gives }
import ./endorsement { Endorsement, Key }
import ./paxos { Decision, order_of }
import ./request { Entry, Request }

pub type Clerk {
  pub readonly key: Key,
  pub readonly diary: Diary,
  slots_done: Size = 0,
  waiting: Set<Request> = Set(),  // It was asked about these before it had carried them out.
  due: List<Request> = [],        // It can answer these now.

  // The decisions that it has carried out, and all that it has ever endorsed.
  pub readonly log: ProofOnly<List<Decision>> = proof_only([]),
  pub readonly endorsed: ProofOnly<List<Reply>> = proof_only([]),
}
  claim @slots_done == @log.size and @diary.order == order_of(@log)

  // It endorses only the answers that the committed order gives, and never forgets one.
  claim every reply in @endorsed { gives(order_of(@log), @diary.hold_length, reply) }
  claim every method { @key == old @key and (old @endorsed).is_prefix_of(@endorsed) }
  claim every method { @diary.hold_length == old @diary.hold_length }

pub fn Clerk.new(take key: Key, hold_length: HoldLength) -> Clerk {
  Clerk { key, diary: Diary(hold_length) }
}

pub fn Clerk.ask(edit self, request: Request) {
  if request.operation is none { return }
  if @diary.answer_to(request) is none { @waiting.add(request) } else { @due.push(request) }
}

// Catches up with its server's log, and returns the answers to send.
pub fn Clerk.serve(edit self, log: [Decision]) -> List<Endorsement<Reply>> {
  proved require @log.is_prefix_of(log)
  claim @log == log
  claim @endorsed == old @endorsed + result.map(each => each.statement)

  for slot in @slots_done..log.size {
    invariant @diary.order == order_of(log[..slot])

    batch = log[slot].proposal.batch
    for at, request in batch.requests {
      invariant @diary.order == order_of(log[..slot]) + batch.entries()[..at]

      @diary.carry_out(Entry { request, time: batch.time })
      if @waiting.swap_remove(request) { @due.push(request) }
    }
  }

  prove every reply in @endorsed { gives(order_of(log), @diary.hold_length, reply) } by {
    paxos.order_continues(@log, log)
    answer_stands(order_of(@log), order_of(log), @diary.hold_length, reply)
  }

  replies = replace(edit @due, []).map(request => Reply {
    request,
    answer: @diary.answer_to(request) else panic("only a request that's carried out is due"),
  })

  @slots_done = log.size
  @log = proof_only(log)
  @endorsed = proof_only(@endorsed + replies)
  replies.map(reply => @key.endorse(reply))
}
