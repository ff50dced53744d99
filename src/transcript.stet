// When the clients from a file sent each of their requests, and what they were told.
import ./diary { Reply }
import ./endorsement { Certificate }
import ./script { Line }

// The answer that a client believed, and when.
pub data Receipt { at: Duration, certificate: Certificate<Reply> }

// What became of one line of the script. `sent_at` is when its client first sent it.
pub data Exchange { line: Line, sent_at: Duration? = none, receipt: Receipt? = none }

pub type Transcript {
  pub readonly exchanges: List<Exchange>,  // In file order, so request 1 is the first.
  pub readonly answered: Size = 0,
  pub readonly last_answer_at: Duration = 0s,
}

pub fn Transcript.new(lines: [Line]) -> Transcript {
  Transcript { exchanges: lines.map(line => Exchange { line }) }
}

pub fn Transcript.line(self, number: Size) -> read Line { @exchanges[number - 1].line }

pub fn Transcript.is_all_answered(self) -> Bool { @answered == @exchanges.size }

pub fn Transcript.note_sent(edit self, number: Size, now: Duration) {
  @exchanges[number - 1].sent_at = now
}

pub fn Transcript.note_answer(edit self, certificate: Certificate<Reply>, now: Duration) {
  @exchanges[certificate.statement.request.number - 1].receipt = Receipt { at: now, certificate }
  @answered += 1
  @last_answer_at = now
}
