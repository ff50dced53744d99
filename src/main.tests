// These tests run the real main on a simulated machine.
import server/scenarios { CommandResult, run_command }

fn with_tool(scene: fn()) { scenarios.run(main, autostart: false, scene) }

fn usage_error(message: Str) -> CommandResult {
  CommandResult { exit_code: 2, stderr: "sitevote: {message} (see --help)\n" }
}

const three_requests = """
  position  request    sent  committed  accepted by sites
         1       #1  0.000s     0.182s  1 3
         2       #2  0.200s     0.333s  1 2
         3       #3  0.400s     0.546s  1 3

  requests committed by  server 1  server 2  server 3  server 4
  site 1                        3         3         3         3
  site 2                        3         3         3         3
  site 3                        3         3         3         3

  messages        sent  lost
  local          1,008     0
  long-distance     78     0

  Finished at 0.596s, with 3 of 3 requests committed. The honest servers agree.
  """

test "it prints the order, each server's progress and the message counts" with scenarios {
  with_tool(() => {
    expect run_command("--requests 3") == CommandResult { stdout: "{three_requests}\n" }
  })
}

test "it refuses a run with no sites" with scenarios {
  with_tool(() => {
    expect run_command("--sites 0") == usage_error("--sites must be at least 1, and not too large")
  })
}

test "it refuses a fault at a site that doesn't exist" with scenarios {
  with_tool(() => {
    expect run_command("--outage 4.1") == usage_error("--outage names a site that doesn't exist")
    expect run_command("--liar 4.1=silent") == usage_error("--liar names a site that doesn't exist")
    expect run_command("--cut 1,4") == usage_error("--cut names a site that doesn't exist")
  })
}

test "it refuses two strategies for one liar" with scenarios {
  with_tool(() => {
    expect run_command("--liar 1.1=silent --liar 1.1=two-faced")
      == usage_error("--liar names a server twice")
  })
}

test "it exits with 1 if a rule breaks" with scenarios {
  with_tool(() => {
    ran = run_command("--liar 1.1=two-faced --liar 1.2=two-faced --requests 30")
    expect ran.exit_code == 1 and ran.stdout.contains("A rule broke at")
  })
}

const trace_with_forger = """
    time  sites  endorsed by  says
  0.002s  1 > 2  1.1 1.3 1.4  campaign for ballot 1/1
  0.055s  2 > 1  2.1 2.2 2.3  promise ballot 1/1
  0.100s  1 > 2  1.1 1.3 1.4  heartbeat, propose #1 for slot 1
  0.154s  2 > 1  2.1 2.2 2.3  accept slot 1
  0.198s  1 > 2  1.1 1.3 1.4  slot 1 is decided
  """

test "a trace shows each certificate once, with who endorsed it" with scenarios {
  with_tool(() => {
    printed = run_command("--trace --sites 2 --requests 1 --liar 1.2=forger").stdout
    expect printed.cut_text("\n\n").0 == trace_with_forger
  })
}

test "a run that can't finish says how far it got, and isn't an error" with scenarios {
  with_tool(() => {
    stuck = run_command("--outage 2 --outage 3 --patience 2s")
    expect stuck.exit_code == 0 and stuck.stdout.starts_with("No request was committed.\n")
    expect stuck.stdout.ends_with(
      "Gave up at 3.000s, with 0 of 6 requests committed. No honest servers disagree.\n"
    )
    expect run_command("--cut 3 --patience 3s").stdout
      .contains("6 of 6 requests committed, but not everywhere.")
  })
}
