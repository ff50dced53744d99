// The command: it reads a plan from its options, runs it, and prints the report.
import cli
import io
import system
import ./clerk { Clerk }
import ./endorsement { Key }
import ./endorser { Endorser }
import ./liar { Liar }
import ./options { Options }
import ./outcome { Outcome }
import ./replica { Replica }
import ./report
import ./script { BadLine }
import ./simulation

// The proofs reason from each honest server's record of what it has endorsed. These four methods
// keep that record, and nothing else but a liar endorses anything.
claim never uses Key.endorse except [
  Endorser.prepare,
  Endorser.confirm,
  Replica.take_step,
  Clerk.serve,
  Liar.overhear,
  Liar.distort,
  Liar.mislead,
]

const broken_rule_code: u8 = 1
const bad_file_code: u8 = 2
const lost_output_code: u8 = 3

fn main() -> u8 {
  options = cli.read<Options>("sitevote") catch e { return cli.report(e) }
  plan = options.plan() catch e {
    return match e {
      BadLine(bad) =>
        io.report(bad_file_code, "sitevote: --clients: line {bad.number}: {bad.problem.message}")
      io.Error(reason) => io.report(bad_file_code, "sitevote: --clients: {reason}")
    }
  }

  outcome = simulation.run(plan)
  output = if options.answers { report.answers_only(outcome) } else { report.of(plan, outcome) }
  io.with_stdout(print => print(output)) catch e {
    return io.report(lost_output_code, "sitevote: the output is incomplete: {e}")
  }

  if options.answers { log_ending(outcome) }
  if outcome.ending is :broken(_) { broken_rule_code } else { 0 }
}

// With --answers there's no verdict, so what matters of it goes to standard error.
fn log_ending(outcome: Outcome) {
  match outcome.ending {
    :finished => {}
    :stalled(stall) => if stall.is_short_of_patience { Log.line(report.patience_hint) }
    :broken(breach) =>
      Log.line("sitevote: {system.unquoted_line(report.broken_rule(breach, outcome.ended_at))}")
  }
}
