// Ways to run the real main on a simulated machine. The tests in command/ use them.
import server/scenarios { CommandResult, run_command, write_file }

pub fn with_tool(scene: fn()) { scenarios.run(main, autostart: false, scene) }

const three_requests = """
  position  request    sent  committed  accepted by sites
         1       #1  0.000s     0.182s  1 3
         2       #2  0.200s     0.333s  1 2
         3       #3  0.400s     0.546s  1 3

  requests committed by  server 1  server 2  server 3  server 4
  site 1                        3         3         3         3
  site 2                        3         3         3         3
  site 3                        3         3         3         3

  messages        sent  lost
  local          1,008     0
  long-distance     78     0

  Finished at 0.596s, with 3 of 3 requests committed. The honest servers agree.
  """

test "it prints the order, each server's progress and the message counts" with scenarios {
  with_tool(() => { expect_printed(run_command("--requests 3"), three_requests) })
}

// This is the run that README.md shows.
const liars_and_an_outage = """
  position  request    sent  committed  accepted by sites
         1       #1  0.000s     0.210s  1 2
         2       #2  0.200s     0.359s  1 2
         3       #3  0.400s     2.537s  2 3
         4       #5  0.800s     2.643s  2 3
         5       #6  1.000s     2.643s  2 3
         6       #4  0.600s     2.760s  2 3

  requests committed by   server 1  server 2  server 3  server 4
  site 1                 two-faced   2, down   2, down   2, down
  site 2                         6         6    forger         6
  site 3                         6   staller         6         6

  messages        sent  lost
  local          2,239     0
  long-distance    127    35
  Honest servers refused 6 bad certificates.

  Finished at 2.808s, with 6 of 6 requests committed. The honest servers agree.
  """

test "it marks the liars and the servers that are down, and counts what was lost or refused"
    with scenarios {
  with_tool(() => {
    options = "--liar 1.1=two-faced --liar 2.3=forger --liar 3.2=staller --outage 1@500ms.."
    expect_printed(run_command(options), liars_and_an_outage)
  })
}

test "it exits with 1 if a rule breaks" with scenarios {
  with_tool(() => {
    ran = run_command("--liar 1.1=two-faced --liar 1.2=two-faced --requests 30")
    expect ran.exit_code == 1 and ran.stdout.contains("A rule broke at")
  })
}

test "it exits with 1 if forgers get a cut-off minority to commit" with scenarios {
  with_tool(() => {
    forgers = "--liar 1.1=forger --liar 1.2=forger --liar 1.3=forger"
    ran = run_command("--sites 5 --cut 1,2 --requests 1 {forgers}")
    expect ran.exit_code == 1 and ran.stdout.starts_with("No request was committed.\n")
    expect ran.stdout.ends_with("committed request 1 on a forged majority.\n")
  })
}

test "a run that can't finish says how far it got, and isn't an error" with scenarios {
  with_tool(() => {
    stuck = run_command("--outage 2 --outage 3 --patience 2s")
    expect stuck.exit_code == 0 and stuck.stdout.starts_with("No request was committed.\n")
    expect stuck.stdout.ends_with(
      "Gave up at 3.000s, with 0 of 6 requests committed. No honest servers disagree.\n"
    )
    expect run_command("--cut 3 --patience 3s").stdout
      .contains("6 of 6 requests committed, but not everywhere.")
  })
}

// Runs it with a file of clients that holds these bytes.
pub fn run_clients(file: [u8], options: Str = "") -> CommandResult {
  write_file("day.txt", file)
  run_command("--clients day.txt {options}")
}

const clinic = """
  0s cy 3 book mon-9
  3s cy 3 book tue-9
  4s cy 3 cancel mon-9
  12s bob 2 book tue-9
  12s bob 2 who mon-9
  13s ann 1 book mon-9
  """

// This is the run with clients that README.md shows.
const clinic_with_a_cut = """
  position  request     sent  committed  accepted by sites
         1       #1   0.000s     0.282s  1 3
         2       #4  12.000s    12.138s  1 2
         3       #5  12.182s    12.335s  1 2
         4       #6  13.000s    13.100s  1 2

  request  client  action  appointment  answer          sent  answered  endorsed by
       #1  cy      book    mon-9        booked        0.000s    0.336s  3.2 3.3 3.4
       #2  cy      book    tue-9        no answer     3.000s
       #3  cy      cancel  mon-9        not sent
       #4  bob     book    tue-9        booked       12.000s   12.182s  2.2 2.3 2.4
       #5  bob     who     mon-9        held by cy   12.182s   12.378s  2.2 2.3 2.4
       #6  ann     book    mon-9        taken by cy  13.000s   13.101s  1.1 1.2 1.3
  The median wait was 0.182s, and the longest was 0.336s.

  requests committed by  server 1  server 2  server 3  server 4
  site 1                        4         4         4         4
  site 2                        4         4         4         4
  site 3                        1         1         1         1

  messages        sent  lost
  local          7,611     0
  long-distance    741   396
  client           116    56

  Gave up at 43.146s, with 4 of 6 requests committed, and 4 answered. No honest servers disagree.
  """

test "with clients, it also prints their answers, their waits and their messages" with scenarios {
  with_tool(() => {
    expect_printed(run_clients(clinic, "--cut 3@2s.."), clinic_with_a_cut)
  })
}

test "the verdict tells a missing answer from a server that's behind" with scenarios {
  with_tool(() => {
    booking = "2s ann 2 book mon-9"
    expect run_clients(booking).stdout
      .contains("1 of 1 request committed, and 1 answered. The honest")
    expect run_clients(booking, "--cut 3 --patience 1s").stdout
      .contains("committed, but not everywhere, and 1 answered.")
    expect run_clients(booking, "--cut 2@2110ms.. --patience 1s").stdout
      .contains("committed, but not everywhere, and 0 answered.")

    unanswered = run_clients(booking, "--cut 2@2110ms.. --outage 2@2110ms.. --patience 1s").stdout
    expect unanswered.contains("1 of 1 request committed, and 0 answered.")
    expect unanswered.contains("no answer  2.000s\nNo request was answered.\n")
  })
}

pub fn expect_answers(file: Str, options: Str, answers: Str) {
  expect_printed(run_clients(file, "--answers {options}"), answers)
}

test "each request gets its answer, whatever the order of the file's times" with scenarios {
  file = """
    # Monday's clinic
    4s bob 2 book mon-9
    4s bob 2 cancel mon-9
    12s bob 2 book mon-9

    0s ann 1 who mon-9
    0s ann 1 book mon-9
    0s ann 1 book mon-9
    8s ann 1 cancel mon-9
    1s ann 1 who mon-9
    16s cy 3 who mon-9
    16s cy 3 cancel mon-10
    """

  answers = """
    #1 bob book mon-9: taken by ann
    #2 bob cancel mon-9: not yours
    #3 bob book mon-9: booked
    #4 ann who mon-9: free
    #5 ann book mon-9: booked
    #6 ann book mon-9: taken by ann
    #7 ann cancel mon-9: cancelled
    #8 ann who mon-9: free
    #9 cy who mon-9: held by bob
    #10 cy cancel mon-10: not yours
    """

  with_tool(() => expect_answers(file, "", answers))
}

test "liars and lost messages change no answer" with scenarios {
  file = """
    0s ann 2 book mon-9
    0s ann 2 cancel mon-9
    0s ann 2 book tue-9
    200s bob 3 book tue-9
    200s bob 3 book mon-9
    400s cy 1 who mon-9
    """

  answers = """
    #1 ann book mon-9: booked
    #2 ann cancel mon-9: cancelled
    #3 ann book tue-9: booked
    #4 bob book tue-9: taken by ann
    #5 bob book mon-9: booked
    #6 cy who mon-9: held by bob
    """

  options = "--liar 1.1=two-faced --liar 2.3=forger --liar 3.2=staller --loss 10 --patience 300s"
  with_tool(() => expect_answers(file, options, answers))
}

test "a client whose home is down tries the next site, and stays there" with scenarios {
  file = """
    3s ann 1 book mon-9
    4s bob 3 book mon-9
    10s ann 1 book tue-9
    11s bob 3 book tue-9
    """

  answers = """
    #1 ann book mon-9: taken by bob
    #2 bob book mon-9: booked
    #3 ann book tue-9: booked
    #4 bob book tue-9: taken by ann
    """

  options = "--outage 1@1s.."
  with_tool(() => expect_answers(file, options, answers))
}

test "an answer that's held up is still the original one" with scenarios {
  file = """
    2s ann 2 who mon-9
    2s ann 2 who mon-9
    4s bob 1 book mon-9
    """

  answers = """
    #1 ann who mon-9: free
    #2 ann who mon-9: held by bob
    #3 bob book mon-9: booked
    """

  options = "--cut 2@2110ms..10s"
  with_tool(() => expect_answers(file, options, answers))
}

test "a client that's cut off for good gets no answer, and sends no more" with scenarios {
  file = """
    0s cy 3 book mon-9
    3s cy 3 book tue-9
    4s cy 3 cancel mon-9
    12s bob 2 book tue-9
    12s bob 2 who mon-9
    """

  answers = """
    #1 cy book mon-9: booked
    #2 cy book tue-9: no answer
    #3 cy cancel mon-9: not sent
    #4 bob book tue-9: booked
    #5 bob who mon-9: held by cy
    """

  options = "--cut 3@2s.."
  with_tool(() => expect_answers(file, options, answers))
}

test "a client on a minority's side is answered once the cut ends" with scenarios {
  file = """
    2s ann 1 book mon-9
    10s bob 4 book mon-9
    60s ann 1 who mon-9
    """

  answers = """
    #1 ann book mon-9: taken by bob
    #2 bob book mon-9: booked
    #3 ann who mon-9: held by bob
    """

  options = "--sites 5 --cut 1,2@1s..20s"
  with_tool(() => expect_answers(file, options, answers))
}

test "with --answers, a broken rule goes to standard error" with scenarios {
  with_tool(() => {
    forgers = "--liar 2.1=forger --liar 2.2=forger --liar 2.3=forger"
    expect run_clients("1s ann 2 book mon-9\n1s ann 2 who mon-9", "--answers {forgers}")
      == CommandResult {
        exit_code: 1,
        stdout: "#1 ann book mon-9: taken by ann\n#2 ann who mon-9: not sent\n",
        stderr: "sitevote: A rule broke at 1.000s: a client believed a wrong answer to request 1 (taken by ann).\n",
      }
  })
}

test "a hold keeps the appointment for 10 s, and then it's free again" with scenarios {
  file = """
    0s ann 1 hold mon-9
    2s bob 2 book mon-9
    3s bob 2 hold mon-9
    4s cy 3 who mon-9
    5s cy 3 cancel mon-9
    8s cy 3 who mon-9
    12s cy 3 who mon-9
    16s ann 1 cancel mon-9
    18s bob 2 book mon-9
    20s ann 1 book mon-9
    """

  answers = """
    #1 ann hold mon-9: on hold
    #2 bob book mon-9: taken by ann
    #3 bob hold mon-9: taken by ann
    #4 cy who mon-9: held by ann
    #5 cy cancel mon-9: not yours
    #6 cy who mon-9: held by ann
    #7 cy who mon-9: free
    #8 ann cancel mon-9: not yours
    #9 bob book mon-9: booked
    #10 ann book mon-9: taken by bob
    """

  with_tool(() => expect_answers(file, "", answers))
}

test "a hold that its holder books never lapses" with scenarios {
  file = """
    0s ann 1 hold mon-9
    4s ann 1 book mon-9
    6s ann 1 book mon-9
    7s ann 1 hold mon-9
    0s cy 3 hold tue-9
    15s cy 3 book tue-9
    30s bob 2 who mon-9
    40s bob 2 hold tue-9
    """

  answers = """
    #1 ann hold mon-9: on hold
    #2 ann book mon-9: booked
    #3 ann book mon-9: taken by ann
    #4 ann hold mon-9: taken by ann
    #5 cy hold tue-9: on hold
    #6 cy book tue-9: booked
    #7 bob who mon-9: held by ann
    #8 bob hold tue-9: taken by cy
    """

  with_tool(() => expect_answers(file, "", answers))
}

test "a second hold extends nothing" with scenarios {
  file = """
    0s ann 1 hold mon-9
    4s ann 1 hold mon-9
    8s bob 2 who mon-9
    10s ann 1 hold mon-9
    14s bob 2 who mon-9
    """

  answers = """
    #1 ann hold mon-9: on hold
    #2 ann hold mon-9: taken by ann
    #3 bob who mon-9: free
    #4 ann hold mon-9: on hold
    #5 bob who mon-9: held by ann
    """

  with_tool(() => expect_answers(file, "--hold 6s", answers))
}

test "a hold can be cancelled, and the next one has its own time" with scenarios {
  file = """
    0s cy 5 hold tue-9
    2s cy 5 cancel tue-9
    4s dee 4 hold tue-9
    8s cy 5 book tue-9
    12s cy 5 book tue-9
    """

  answers = """
    #1 cy hold tue-9: on hold
    #2 cy cancel tue-9: cancelled
    #3 dee hold tue-9: on hold
    #4 cy book tue-9: taken by dee
    #5 cy book tue-9: booked
    """

  with_tool(() => expect_answers(file, "--hold 6s --sites 5", answers))
}

test "a hold's time runs from when it's granted, and a request that's held up finds it lapsed"
    with scenarios {
  file = """
    0s ann 2 hold mon-9
    6s bob 1 who mon-9
    6s dee 2 who mon-9
    10s cy 3 book mon-9
    """

  answers = """
    #1 ann hold mon-9: on hold
    #2 bob who mon-9: held by ann
    #3 dee who mon-9: free
    #4 cy book mon-9: booked
    """

  with_tool(() => expect_answers(file, "--hold 5s --outage 2", answers))
}

test "a hold can be long, and one site is enough" with scenarios {
  file = """
    0s ann 1 hold mon-9
    88s bob 1 hold mon-9
    92s bob 1 hold mon-9
    94s ann 1 book mon-9
    """

  answers = """
    #1 ann hold mon-9: on hold
    #2 bob hold mon-9: taken by ann
    #3 bob hold mon-9: on hold
    #4 ann book mon-9: taken by bob
    """

  with_tool(() => expect_answers(file, "--hold 90s --sites 1", answers))
}

test "the report shows a hold like any other request, and a lapse takes no position"
    with scenarios {
  with_tool(() => {
    printed = run_clients("0s ann 1 hold mon-9\n12s bob 2 who mon-9").stdout
    expect printed.contains("#1  ann     hold    mon-9        on hold   0.000s")
    expect printed.contains("       2       #2  12.000s")
    expect printed.contains("with 2 of 2 requests committed, and 2 answered.")
  })
}

test "it exits with 1 if three liars put their site's clock forward" with scenarios {
  with_tool(() => {
    file = "0s ann 2 hold mon\n1s bob 2 who mon\n2s bob 2 who mon"
    ran = run_clients(file, "--liar 1.1 --liar 1.2 --liar 1.3 --seed 8")
    expect ran.exit_code == 1 and ran.stdout.ends_with("was taken up at a time that hadn't come.\n")
  })
}

test "a hold's time doesn't run while the sites are evenly split" with scenarios {
  file = """
    2s ann 1 hold mon-9
    80s bob 3 book mon-9
    84s ann 1 book mon-9
    """

  answers = """
    #1 ann hold mon-9: on hold
    #2 bob book mon-9: taken by ann
    #3 ann book mon-9: booked
    """

  with_tool(() => expect_answers(file, "--hold 30s --sites 4 --cut 1,2@1s..60s", answers))
}

test "a hold's time doesn't run while three of five sites are down" with scenarios {
  file = """
    2s ann 1 hold mon-9
    85s bob 2 who mon-9
    120s bob 2 book mon-9
    """

  answers = """
    #1 ann hold mon-9: on hold
    #2 bob who mon-9: held by ann
    #3 bob book mon-9: booked
    """

  outages = "--outage 3@1990ms..60s --outage 4@1990ms.. --outage 5@1990ms.."
  with_tool(() => expect_answers(file, "--hold 30s --sites 5 {outages}", answers))
}

test "a hold that was granted before a split runs out during it, and one that wasn't doesn't"
    with scenarios {
  file = """
    1s cy 1 hold tue-9
    4s ann 1 hold mon-9
    80s bob 4 who mon-9
    82s bob 4 who tue-9
    """

  answers = """
    #1 cy hold tue-9: on hold
    #2 ann hold mon-9: on hold
    #3 bob who mon-9: held by ann
    #4 bob who tue-9: free
    """

  with_tool(() => expect_answers(file, "--hold 30s --sites 4 --cut 1,2@3s..60s", answers))
}

test "a site that has had two servers for 12 hours is soon working with a third" with scenarios {
  set_time_limit(120s)
  file = "0s ann 1 book a\n2s bob 1 book b"
  options = "--sites 1 --outage 1.1@1s.. --outage 1.2@1s..12h --patience 6s"
  with_tool(() => expect_answers(file, options, "#1 ann book a: booked\n#2 bob book b: booked"))
}

const advice = "A majority of sites was still working, so a longer --patience may help.\n"

test "a run that gives up before a client has got round to a working site says so" with scenarios {
  outages = List.filled_by(16, at => "--outage {at + 1}").join(" ")
  with_tool(() => {
    expect run_clients("0s ann 1 book a", "--answers --sites 33 {outages}")
      == CommandResult { stdout: "#1 ann book a: no answer\n", stderr: advice }

    ran = run_clients("0s ann 1 book a", "--sites 33 {outages}")
    verdict = "Gave up at 30.000s, with 0 of 1 request committed, and 0 answered."
    expect ran.stdout.ends_with("\n\n{advice}{verdict} No honest servers disagree.\n")
    expect ran.exit_code == 0 and ran.stderr == ""
  })
}

test "it points to --patience only if a waiting request could reach a working majority"
    with scenarios {
  (options, is_advised) = each(
    ("--loss 99", true),
    ("--loss 100", false),
    ("--cut 1 --patience 0s", true),
    ("--cut 1", false),  // Every request is committed, though not everywhere.
    ("--outage 1 --outage 2.1 --liar 3.1=two-faced --patience 0s", true),
    ("--outage 1 --outage 2.1 --liar 2.2=two-faced --patience 0s", false),
    ("--outage 1 --outage 2.1 --liar 2.1=two-faced --patience 0s", true),
    ("--outage 1 --outage 2@..5s --patience 0s", true),
    ("--outage 1 --cut 2 --patience 0s", false),
    ("--sites 4 --cut 1,2", false),
    ("--liar 1.1=two-faced --liar 1.2=two-faced --requests 30", false),  // A rule breaks.
    ("--patience 0s", false),  // With no hold or fault, nothing is holding it up.
  )

  with_tool(() => {
    ran = run_command(options)
    expect ran.stdout.contains(advice) == is_advised and ran.stderr == ""
  })
}

test "a client's request waits until it's answered, even once it's committed" with scenarios {
  // The commit comes at about 2.14s, and the cut has ended by the time that the run gives up.
  with_tool(() => {
    ran = run_clients("2s ann 2 book mon-9", "--cut 2@2110ms..3s --patience 0s")
    expect ran.stdout.contains("{advice}Gave up at 3.000s, with 1 of 1 request committed")
    expect run_clients("2s ann 2 hold mon-9", "--answers --patience 0s").stderr == advice
  })
}

// The command succeeded, and printed just these lines.
pub fn expect_printed(ran: CommandResult, lines: Str) {
  expect ran == CommandResult { stdout: "{lines}\n" }
}

test "a lone site commits a request with no long-distance messages" with scenarios {
  report = """
    position  request    sent  committed  accepted by sites
           1       #1  0.000s     0.003s  1

    requests committed by  server 1  server 2  server 3  server 4
    site 1                        1         1         1         1

    messages       sent  lost
    local            54     0
    long-distance     0     0

    Finished at 0.003s, with 1 of 1 request committed. The honest servers agree.
    """

  with_tool(() => expect_printed(run_command("--sites 1 --requests 1"), report))
}

test "a run that nothing holds up doesn't point to --patience when it gives up" with scenarios {
  report = """
    No request was committed.

    requests committed by  server 1  server 2  server 3  server 4
    site 1                        0         0         0         0
    site 2                        0         0         0         0
    site 3                        0         0         0         0

    messages       sent  lost
    local           138     0
    long-distance    12     0

    Gave up at 0.050s, with 0 of 1 request committed. No honest servers disagree.
    """

  with_tool(() => expect_printed(run_command("--requests 1 --patience 50ms"), report))
}

test "a run with a fault points to --patience just above its verdict" with scenarios {
  report = """
    No request was committed.

    requests committed by  server 1  server 2  server 3  server 4
    site 1                        0         0         0         0
    site 2                        0         0         0         0
    site 3                  0, down   0, down   0, down   0, down

    messages       sent  lost
    local            99     0
    long-distance     9     3

    A majority of sites was still working, so a longer --patience may help.
    Gave up at 0.050s, with 0 of 1 request committed. No honest servers disagree.
    """

  with_tool(() => expect_printed(run_command("--requests 1 --patience 50ms --outage 3"), report))
}

test "generated requests wait an hour for a majority, and are then committed" with scenarios {
  report = """
    position  request    sent  committed  accepted by sites
           1       #1  0.000s  3600.282s  1 2
           2       #2  1.000s  3601.106s  1 2

    requests committed by  server 1  server 2  server 3  server 4
    site 1                        2         2         2         2
    site 2                        2         2         2         2
    site 3                  0, down   0, down   0, down   0, down

    messages       sent  lost
    local           675     0
    long-distance    69    27

    Finished at 3601.153s, with 2 of 2 requests committed. The honest servers agree.
    """

  options = "--requests 2 --interval 1s --outage 1@..1h --outage 2@..1h --outage 3"
  with_tool(() => expect_printed(run_command(options), report))
}

test "a hold that a lone site was stuck on has its whole time once the site works again"
    with scenarios {
  file = """
    0s ann 1 hold mon-9
    3s bob 1 hold mon-9
    604s cy 1 who mon-9
    610s cy 1 who mon-9
    """

  answers = """
    #1 ann hold mon-9: on hold
    #2 bob hold mon-9: on hold
    #3 cy who mon-9: held by bob
    #4 cy who mon-9: free
    """

  options = "--sites 1 --hold 5s --outage 1.1@1s.. --outage 1.2@1s..10m"
  with_tool(() => expect_answers(file, options, answers))
}

test "it exits with 1 if three forgers give a false answer to a hold" with scenarios {
  with_tool(() => {
    forgers = "--liar 3.1=forger --liar 3.2=forger --liar 3.4=forger"
    ran = run_clients("1s cy 3 hold tue-9\n1s cy 3 book tue-9\n", "--answers {forgers}")
    expect ran.stdout == "#1 cy hold tue-9: taken by cy\n#2 cy book tue-9: not sent\n"
    expect ran.exit_code == 1 and ran.stderr.contains("wrong answer")
  })
}
