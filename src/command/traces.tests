// What --trace prints.
import server/scenarios { run_command }
import /src/main { expect_printed, run_clients, with_tool }

const trace_with_forger = """
    time  sites  endorsed by  says
  0.002s  1 > 2  1.1 1.3 1.4  campaign for ballot 1/1
  0.055s  2 > 1  2.1 2.2 2.3  promise ballot 1/1
  0.100s  1 > 2  1.1 1.3 1.4  heartbeat, propose #1 for slot 1
  0.154s  2 > 1  2.1 2.2 2.3  accept slot 1
  0.198s  1 > 2  1.1 1.3 1.4  slot 1 is decided
  """

test "a trace shows each certificate once, with who endorsed it" with scenarios {
  with_tool(() => {
    printed = run_command("--trace --sites 2 --requests 1 --liar 1.2=forger").stdout
    expect printed.cut_text("\n\n").0 == trace_with_forger
  })
}

test "a trace shows a true certificate even if only a liar carries it" with scenarios {
  with_tool(() => {
    options = "--trace --sites 2 --requests 1 --liar 1.1=two-faced --outage 1.2 --seed 2"
    printed = run_command(options).stdout
    expect printed.contains("campaign for ballot 1/1") and printed.contains("propose #1 for slot 1")
  })
}

test "a trace names the turn of a ballot that has one" with scenarios {
  with_tool(() => {
    printed = run_command("--trace --sites 2 --requests 1 --cut 2@..11s").stdout
    expect printed.contains("campaign for ballot 1/1\n") and printed.contains("/1 of turn 3\n")
  })
}

test "a trace shows the roll call that comes before a hold" with scenarios {
  with_tool(() => {
    expect run_clients("1.2s ann 1 hold mon", "--trace --sites 2").stdout.contains("""
      1.202s  1 > 2  1.2 1.3 1.4  roll call
      1.258s  2 > 1  2.1 2.2 2.4  present
      1.304s  1 > 2  1.1 1.3 1.4  propose #1 for slot 1
      """)
  })
}

test "a hold waits for a roll call, and the booking after it doesn't" with scenarios {
  report = """
      time  sites  endorsed by  says
    0.002s  1 > 2  1.1 1.2 1.3  campaign for ballot 1/1
    0.046s  2 > 1  2.2 2.3 2.4  promise ballot 1/1
    0.098s  1 > 2  1.2 1.3 1.4  heartbeat, roll call
    0.151s  2 > 1  2.1 2.3 2.4  present
    0.205s  1 > 2  1.1 1.3 1.4  propose #1 for slot 1
    0.251s  2 > 1  2.1 2.2 2.3  accept slot 1
    0.298s  1 > 2  1.1 1.2 1.3  slot 1 is decided
    0.300s  1 > 2  1.1 1.2 1.3  propose #2 for slot 2
    0.357s  2 > 1  2.1 2.2 2.4  accept slot 2
    0.401s  1 > 2  1.1 1.2 1.4  slot 2 is decided

    position  request    sent  committed  accepted by sites
           1       #1  0.000s     0.297s  1 2
           2       #2  0.298s     0.400s  1 2

    request  client  action  appointment  answer     sent  answered  endorsed by
         #1  ann     hold    mon-9        on hold  0.000s    0.298s  1.1 1.2 1.4
         #2  ann     book    mon-9        booked   0.298s    0.401s  1.1 1.2 1.4
    The median wait was 0.103s, and the longest was 0.298s.

    requests committed by  server 1  server 2  server 3  server 4
    site 1                        2         2         2         2
    site 2                        2         2         2         2

    messages       sent  lost
    local           471     0
    long-distance    30     0
    client           16     0

    Finished at 0.452s, with 2 of 2 requests committed, and 2 answered. The honest servers agree.
    """

  file = "0s ann 1 hold mon-9\n0s ann 1 book mon-9\n"
  with_tool(() => expect_printed(run_clients(file, "--trace --sites 2"), report))
}
