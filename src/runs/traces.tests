// Which certificates the trace of a run has.
import /src/plan { Plan }
import /src/simulation { run, run_and_inspect }
import ./plans { Gang, PassingFault, generated, liar, with_passing_faults }

test "a trace has every dispatch that a site acts on, and none without a true certificate" (
  gang: Gang,
  faults: List<PassingFault>,
  seed: Int,
) {
  set_time_limit(120s)
  base = with_passing_faults(3, faults, seed)
  :generated(series) = base.workload else panic("its requests are generated")
  liars = gang.liars(3) + base.liars.filter(each => each.server.site != gang.site % 3)
  (outcome, servers) = run_and_inspect(Plan {
    ..base,
    workload: generated(3, series.interval),
    liars,
    patience: 2s,
    trace: true,
  })

  traced = outcome.departures.map(each => each.certificate)
  expect traced.all(each => each.is_from(each.statement.from))
  for server in servers {
    for input in server.agreement.endorser.log.flat_map(each => each.statement.step.inputs) {
      if input is :dispatch(certificate) and server.replica.site.is_genuine(input) {
        expect traced.any(each => each.statement == certificate.statement)
      }
    }
  }
}

test "a trace has a true certificate that liars only slip into an offer" {
  liars = List.filled_by(3, seat => liar(0, seat, :forger))
  outcome = run(Plan { sites: 1, workload: generated(1), liars, trace: true })
  expect outcome.departures is [first, ..] and first.certificate.statement.messages is [:decided(_)]
}
