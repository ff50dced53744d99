// What came of a run, which is all that the report is made from, apart from the plan.
import ./audit { Commit }
import ./ending { Ending }
import ./faults { Strategy }
import ./network { Traffic }
import ./roster { ServerId }
import ./trace { Departure }
import ./transcript { Transcript }

// How one server stood at the end.
pub data Standing { id: ServerId, committed: Size, is_down: Bool, liar: Strategy? }

pub data Outcome {
  ending: Ending,
  ended_at: Duration,
  order: List<Commit>,
  transcript: Transcript,  // Empty if the requests were generated.
  servers: List<Standing>,
  departures: List<Departure>,  // Empty unless the plan asks for a trace.
  local: Traffic,
  long_distance: Traffic,
  client_traffic: Traffic,

  // How often an honest server was carried or relayed a dispatch without a true certificate. It
  // also refuses those inside its own site's offers and decisions, but they aren't counted.
  forgeries_refused: Size,
}
