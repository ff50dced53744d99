// The report of a run.
import server/scenarios { run_command }
import /src/main { expect_printed, run_clients, with_tool }

const three_requests = """
  position  request    sent  committed  accepted by sites
         1       #1  0.000s     0.182s  1 3
         2       #2  0.200s     0.333s  1 2
         3       #3  0.400s     0.546s  1 3

  requests committed by  server 1  server 2  server 3  server 4
  site 1                        3         3         3         3
  site 2                        3         3         3         3
  site 3                        3         3         3         3

  messages        sent  lost
  local          1,008     0
  long-distance     78     0

  Finished at 0.596s, with 3 of 3 requests committed. The honest servers agree.
  """

test "it prints the order, each server's progress and the message counts" with scenarios {
  with_tool(() => { expect_printed(run_command("--requests 3"), three_requests) })
}

test "a lone site commits a request with no long-distance messages" with scenarios {
  report = """
    position  request    sent  committed  accepted by sites
           1       #1  0.000s     0.003s  1

    requests committed by  server 1  server 2  server 3  server 4
    site 1                        1         1         1         1

    messages       sent  lost
    local            54     0
    long-distance     0     0

    Finished at 0.003s, with 1 of 1 request committed. The honest servers agree.
    """

  with_tool(() => expect_printed(run_command("--sites 1 --requests 1"), report))
}

// This is the run that README.md shows.
const liars_and_an_outage = """
  position  request    sent  committed  accepted by sites
         1       #1  0.000s     0.210s  1 2
         2       #2  0.200s     0.359s  1 2
         3       #3  0.400s     2.537s  2 3
         4       #5  0.800s     2.643s  2 3
         5       #6  1.000s     2.643s  2 3
         6       #4  0.600s     2.760s  2 3

  requests committed by   server 1  server 2  server 3  server 4
  site 1                 two-faced   2, down   2, down   2, down
  site 2                         6         6    forger         6
  site 3                         6   staller         6         6

  messages        sent  lost
  local          2,239     0
  long-distance    127    35
  Honest servers refused 6 bad certificates.

  Finished at 2.808s, with 6 of 6 requests committed. The honest servers agree.
  """

test "it marks the liars and the servers that are down, and counts what was lost or refused"
    with scenarios {
  with_tool(() => {
    options = "--liar 1.1=two-faced --liar 2.3=forger --liar 3.2=staller --outage 1@500ms.."
    expect_printed(run_command(options), liars_and_an_outage)
  })
}

test "generated requests wait an hour for a majority, and are then committed" with scenarios {
  report = """
    position  request    sent  committed  accepted by sites
           1       #1  0.000s  3600.282s  1 2
           2       #2  1.000s  3601.106s  1 2

    requests committed by  server 1  server 2  server 3  server 4
    site 1                        2         2         2         2
    site 2                        2         2         2         2
    site 3                  0, down   0, down   0, down   0, down

    messages       sent  lost
    local           675     0
    long-distance    69    27

    Finished at 3601.153s, with 2 of 2 requests committed. The honest servers agree.
    """

  options = "--requests 2 --interval 1s --outage 1@..1h --outage 2@..1h --outage 3"
  with_tool(() => expect_printed(run_command(options), report))
}

const clinic = """
  0s cy 3 book mon-9
  3s cy 3 book tue-9
  4s cy 3 cancel mon-9
  12s bob 2 book tue-9
  12s bob 2 who mon-9
  13s ann 1 book mon-9
  """

// This is the run with clients that README.md shows.
const clinic_with_a_cut = """
  position  request     sent  committed  accepted by sites
         1       #1   0.000s     0.282s  1 3
         2       #4  12.000s    12.138s  1 2
         3       #5  12.182s    12.335s  1 2
         4       #6  13.000s    13.100s  1 2

  request  client  action  appointment  answer          sent  answered  endorsed by
       #1  cy      book    mon-9        booked        0.000s    0.336s  3.2 3.3 3.4
       #2  cy      book    tue-9        no answer     3.000s
       #3  cy      cancel  mon-9        not sent
       #4  bob     book    tue-9        booked       12.000s   12.182s  2.2 2.3 2.4
       #5  bob     who     mon-9        held by cy   12.182s   12.378s  2.2 2.3 2.4
       #6  ann     book    mon-9        taken by cy  13.000s   13.101s  1.1 1.2 1.3
  The median wait was 0.182s, and the longest was 0.336s.

  requests committed by  server 1  server 2  server 3  server 4
  site 1                        4         4         4         4
  site 2                        4         4         4         4
  site 3                        1         1         1         1

  messages        sent  lost
  local          7,611     0
  long-distance    741   396
  client           116    56

  Gave up at 43.146s, with 4 of 6 requests committed, and 4 answered. No honest servers disagree.
  """

test "with clients, it also prints their answers, their waits and their messages" with scenarios {
  with_tool(() => {
    expect_printed(run_clients(clinic, "--cut 3@2s.."), clinic_with_a_cut)
  })
}

test "the report shows a hold like any other request, and a lapse takes no position"
    with scenarios {
  with_tool(() => {
    printed = run_clients("0s ann 1 hold mon-9\n12s bob 2 who mon-9").stdout
    expect printed.contains("#1  ann     hold    mon-9        on hold   0.000s")
    expect printed.contains("       2       #2  12.000s")
    expect printed.contains("with 2 of 2 requests committed, and 2 answered.")
  })
}
