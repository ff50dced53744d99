// The record that --trace prints: each true certificate, and when it first left a server.
import ./endorsement { Certificate }
import ./server { Message }
import ./site { Dispatch }

// The first time that any server, even a liar, sent a dispatch with a true certificate.
pub data Departure { at: Duration, certificate: Certificate<Frozen<Dispatch>> }

pub type Trace { by_dispatch: Map<Dispatch, Departure> = Map() }

pub fn Trace.new() -> Trace { Trace {} }

// Oldest first.
pub fn Trace.departures(self) -> List<Departure> { @by_dispatch.values() }

// Liars with three of a site's keys needn't carry a certificate. They can slip it into an offer.
pub fn Trace.note_sent(edit self, message: Message, now: Duration) {
  if message is :carry(certificate) { @note_certificate(certificate, now) }
  :agreement(:offer(offer)) = message else return
  for input in offer.step.inputs {
    if input is :dispatch(certificate) { @note_certificate(certificate, now) }
  }
}

fn Trace.note_certificate(edit self, certificate: Certificate<Frozen<Dispatch>>, now: Duration) {
  dispatch = certificate.statement.value
  if certificate.is_from(dispatch.from) and not @by_dispatch.has(dispatch) {
    @by_dispatch[dispatch] = Departure { at: now, certificate }
  }
}
