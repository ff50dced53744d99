// These tests run the real main on a simulated machine.
import server/scenarios { CommandResult, run_command }

fn with_tool(scene: fn()) { scenarios.run(main, autostart: false, scene) }

fn usage_error(message: Str) -> CommandResult {
  CommandResult { exit_code: 2, stderr: "sitevote: {message} (see --help)\n" }
}

const three_requests = """
  position  request    sent  committed  accepted by sites
         1       #1  0.000s     0.182s  1 3
         2       #2  0.200s     0.333s  1 2
         3       #3  0.400s     0.546s  1 3

  requests committed by  server 1  server 2  server 3  server 4
  site 1                        3         3         3         3
  site 2                        3         3         3         3
  site 3                        3         3         3         3

  messages        sent  lost
  local          1,008     0
  long-distance     78     0

  Finished at 0.596s, with 3 of 3 requests committed. The honest servers agree.
  """

test "it prints the order, each server's progress and the message counts" with scenarios {
  with_tool(() => {
    expect run_command("--requests 3") == CommandResult { stdout: "{three_requests}\n" }
  })
}

test "it refuses a run with no sites" with scenarios {
  with_tool(() => {
    expect run_command("--sites 0") == usage_error("--sites must be at least 1, and not too large")
  })
}

test "it refuses a fault at a site that doesn't exist" with scenarios {
  with_tool(() => {
    expect run_command("--outage 4.1") == usage_error("--outage names a site that doesn't exist")
    expect run_command("--liar 4.1=silent") == usage_error("--liar names a site that doesn't exist")
    expect run_command("--cut 1,4") == usage_error("--cut names a site that doesn't exist")
  })
}

test "it refuses two strategies for one liar" with scenarios {
  with_tool(() => {
    expect run_command("--liar 1.1=silent --liar 1.1=two-faced")
      == usage_error("--liar names a server twice")
  })
}

test "it exits with 1 if a rule breaks" with scenarios {
  with_tool(() => {
    ran = run_command("--liar 1.1=two-faced --liar 1.2=two-faced --requests 30")
    expect ran.exit_code == 1 and ran.stdout.contains("A rule broke at")
  })
}
