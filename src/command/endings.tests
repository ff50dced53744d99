// The verdict, the line about --patience, and the exit code.
import server/scenarios { CommandResult, run_command }
import /src/main { expect_printed, run_clients, with_tool }

test "a run that can't finish says how far it got, and isn't an error" with scenarios {
  with_tool(() => {
    stuck = run_command("--outage 2 --outage 3 --patience 2s")
    expect stuck.exit_code == 0 and stuck.stdout.starts_with("No request was committed.\n")
    expect stuck.stdout.ends_with(
      "Gave up at 3.000s, with 0 of 6 requests committed. No honest servers disagree.\n"
    )
    expect run_command("--cut 3 --patience 3s").stdout
      .contains("6 of 6 requests committed, but not everywhere.")
  })
}

test "the verdict tells a missing answer from a server that's behind" with scenarios {
  with_tool(() => {
    booking = "2s ann 2 book mon-9"
    expect run_clients(booking).stdout
      .contains("1 of 1 request committed, and 1 answered. The honest")
    expect run_clients(booking, "--cut 3 --patience 1s").stdout
      .contains("committed, but not everywhere, and 1 answered.")
    expect run_clients(booking, "--cut 2@2110ms.. --patience 1s").stdout
      .contains("committed, but not everywhere, and 0 answered.")

    unanswered = run_clients(booking, "--cut 2@2110ms.. --outage 2@2110ms.. --patience 1s").stdout
    expect unanswered.contains("1 of 1 request committed, and 0 answered.")
    expect unanswered.contains("no answer  2.000s\nNo request was answered.\n")
  })
}

test "a run gives up on a server that's behind, even if that goes down for good at the last moment"
    with scenarios {
  with_tool(() => {
    faults = "--cut 3 --outage 3@4.99s.. --patience 0s"
    expect run_command(faults).stdout
      .contains("4.990s, with 6 of 6 requests committed, but not everywhere.")
    expect run_clients(
      "2s ann 2 book mon-9",
      "--cut 2@2110ms.. --outage 2@5s.. --patience 0s",
    ).stdout.contains("5.000s, with 1 of 1 request committed, and 0 answered.")
  })
}

const advice = "A majority of sites was still working, so a longer --patience may help.\n"

test "a run with a fault points to --patience just above its verdict" with scenarios {
  report = """
    No request was committed.

    requests committed by  server 1  server 2  server 3  server 4
    site 1                        0         0         0         0
    site 2                        0         0         0         0
    site 3                  0, down   0, down   0, down   0, down

    messages       sent  lost
    local            99     0
    long-distance     9     3

    A majority of sites was still working, so a longer --patience may help.
    Gave up at 0.050s, with 0 of 1 request committed. No honest servers disagree.
    """

  with_tool(() => expect_printed(run_command("--requests 1 --patience 50ms --outage 3"), report))
}

test "a run that nothing holds up doesn't point to --patience when it gives up" with scenarios {
  report = """
    No request was committed.

    requests committed by  server 1  server 2  server 3  server 4
    site 1                        0         0         0         0
    site 2                        0         0         0         0
    site 3                        0         0         0         0

    messages       sent  lost
    local           138     0
    long-distance    12     0

    Gave up at 0.050s, with 0 of 1 request committed. No honest servers disagree.
    """

  with_tool(() => expect_printed(run_command("--requests 1 --patience 50ms"), report))
}

test "a run that gives up before a client has got round to a working site says so" with scenarios {
  outages = List.filled_by(16, at => "--outage {at + 1}").join(" ")
  with_tool(() => {
    expect run_clients("0s ann 1 book a", "--answers --sites 33 {outages}")
      == CommandResult { stdout: "#1 ann book a: no answer\n", stderr: advice }

    ran = run_clients("0s ann 1 book a", "--sites 33 {outages}")
    verdict = "Gave up at 30.000s, with 0 of 1 request committed, and 0 answered."
    expect ran.stdout.ends_with("\n\n{advice}{verdict} No honest servers disagree.\n")
    expect ran.exit_code == 0 and ran.stderr == ""
  })
}

test "it points to --patience only if a waiting request could reach a working majority"
    with scenarios {
  (options, is_advised) = each(
    ("--loss 99", true),
    ("--loss 100", false),
    ("--cut 1 --patience 0s", true),
    ("--cut 1", false),  // Every request is committed, though not everywhere.
    ("--outage 1 --outage 2.1 --liar 3.1=two-faced --patience 0s", true),
    ("--outage 1 --outage 2.1 --liar 2.2=two-faced --patience 0s", false),
    ("--outage 1 --outage 2.1 --liar 2.1=two-faced --patience 0s", true),
    ("--outage 1 --outage 2@..5s --patience 0s", true),
    ("--outage 1 --cut 2 --patience 0s", false),
    ("--sites 4 --cut 1,2", false),
    ("--liar 1.1=two-faced --liar 1.2=two-faced --requests 30", false),  // A rule breaks.
    ("--patience 0s", false),  // With no hold or fault, nothing is holding it up.
  )

  with_tool(() => {
    ran = run_command(options)
    expect ran.stdout.contains(advice) == is_advised and ran.stderr == ""
  })
}

test "a client's request waits until it's answered, even once it's committed" with scenarios {
  // The commit comes at about 2.14s, and the cut has ended by the time that the run gives up.
  with_tool(() => {
    ran = run_clients("2s ann 2 book mon-9", "--cut 2@2110ms..3s --patience 0s")
    expect ran.stdout.contains("{advice}Gave up at 3.000s, with 1 of 1 request committed")
    expect run_clients("2s ann 2 hold mon-9", "--answers --patience 0s").stderr == advice
  })
}

test "it exits with 1 if a rule breaks" with scenarios {
  with_tool(() => {
    ran = run_command("--liar 1.1=two-faced --liar 1.2=two-faced --requests 30")
    expect ran.exit_code == 1 and ran.stdout.contains("A rule broke at")
  })
}

test "it exits with 1 if forgers get a cut-off minority to commit" with scenarios {
  with_tool(() => {
    forgers = "--liar 1.1=forger --liar 1.2=forger --liar 1.3=forger"
    ran = run_command("--sites 5 --cut 1,2 --requests 1 {forgers}")
    expect ran.exit_code == 1 and ran.stdout.starts_with("No request was committed.\n")
    expect ran.stdout.ends_with("committed request 1 on a forged majority.\n")
  })
}

test "with --answers, a broken rule goes to standard error" with scenarios {
  with_tool(() => {
    forgers = "--liar 2.1=forger --liar 2.2=forger --liar 2.3=forger"
    expect run_clients("1s ann 2 book mon-9\n1s ann 2 who mon-9", "--answers {forgers}")
      == CommandResult {
        exit_code: 1,
        stdout: "#1 ann book mon-9: taken by ann\n#2 ann who mon-9: not sent\n",
        stderr: "sitevote: A rule broke at 1.000s: a client believed a wrong answer to request 1 (taken by ann).\n",
      }
  })
}

test "it exits with 1 if three forgers give a false answer to a hold" with scenarios {
  with_tool(() => {
    forgers = "--liar 3.1=forger --liar 3.2=forger --liar 3.4=forger"
    ran = run_clients("1s cy 3 hold tue-9\n1s cy 3 book tue-9\n", "--answers {forgers}")
    expect ran.stdout == "#1 cy hold tue-9: taken by cy\n#2 cy book tue-9: not sent\n"
    expect ran.exit_code == 1 and ran.stderr.contains("wrong answer")
  })
}

test "it exits with 1 if three liars put their site's clock forward" with scenarios {
  with_tool(() => {
    file = "0s ann 2 hold mon\n1s bob 2 who mon\n2s bob 2 who mon"
    ran = run_clients(file, "--liar 1.1 --liar 1.2 --liar 1.3 --seed 8")
    expect ran.exit_code == 1 and ran.stdout.ends_with("was taken up at a time that hadn't come.\n")
  })
}
