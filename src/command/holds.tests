// What clients are told about holds.
import server/scenarios
import /src/main { expect_answers, with_tool }

test "a hold keeps the appointment for 10 s, and then it's free again" with scenarios {
  file = """
    0s ann 1 hold mon-9
    2s bob 2 book mon-9
    3s bob 2 hold mon-9
    4s cy 3 who mon-9
    5s cy 3 cancel mon-9
    8s cy 3 who mon-9
    12s cy 3 who mon-9
    16s ann 1 cancel mon-9
    18s bob 2 book mon-9
    20s ann 1 book mon-9
    """

  answers = """
    #1 ann hold mon-9: on hold
    #2 bob book mon-9: taken by ann
    #3 bob hold mon-9: taken by ann
    #4 cy who mon-9: held by ann
    #5 cy cancel mon-9: not yours
    #6 cy who mon-9: held by ann
    #7 cy who mon-9: free
    #8 ann cancel mon-9: not yours
    #9 bob book mon-9: booked
    #10 ann book mon-9: taken by bob
    """

  with_tool(() => expect_answers(file, "", answers))
}

test "a hold that its holder books never lapses" with scenarios {
  file = """
    0s ann 1 hold mon-9
    4s ann 1 book mon-9
    6s ann 1 book mon-9
    7s ann 1 hold mon-9
    0s cy 3 hold tue-9
    15s cy 3 book tue-9
    30s bob 2 who mon-9
    40s bob 2 hold tue-9
    """

  answers = """
    #1 ann hold mon-9: on hold
    #2 ann book mon-9: booked
    #3 ann book mon-9: taken by ann
    #4 ann hold mon-9: taken by ann
    #5 cy hold tue-9: on hold
    #6 cy book tue-9: booked
    #7 bob who mon-9: held by ann
    #8 bob hold tue-9: taken by cy
    """

  with_tool(() => expect_answers(file, "", answers))
}

test "a second hold extends nothing" with scenarios {
  file = """
    0s ann 1 hold mon-9
    4s ann 1 hold mon-9
    8s bob 2 who mon-9
    10s ann 1 hold mon-9
    14s bob 2 who mon-9
    """

  answers = """
    #1 ann hold mon-9: on hold
    #2 ann hold mon-9: taken by ann
    #3 bob who mon-9: free
    #4 ann hold mon-9: on hold
    #5 bob who mon-9: held by ann
    """

  with_tool(() => expect_answers(file, "--hold 6s", answers))
}

test "a hold can be cancelled, and the next one has its own time" with scenarios {
  file = """
    0s cy 5 hold tue-9
    2s cy 5 cancel tue-9
    4s dee 4 hold tue-9
    8s cy 5 book tue-9
    12s cy 5 book tue-9
    """

  answers = """
    #1 cy hold tue-9: on hold
    #2 cy cancel tue-9: cancelled
    #3 dee hold tue-9: on hold
    #4 cy book tue-9: taken by dee
    #5 cy book tue-9: booked
    """

  with_tool(() => expect_answers(file, "--hold 6s --sites 5", answers))
}

test "a hold's time runs from when it's granted, and a request that's held up finds it lapsed"
    with scenarios {
  file = """
    0s ann 2 hold mon-9
    6s bob 1 who mon-9
    6s dee 2 who mon-9
    10s cy 3 book mon-9
    """

  answers = """
    #1 ann hold mon-9: on hold
    #2 bob who mon-9: held by ann
    #3 dee who mon-9: free
    #4 cy book mon-9: booked
    """

  with_tool(() => expect_answers(file, "--hold 5s --outage 2", answers))
}

test "a hold can be long, and one site is enough" with scenarios {
  file = """
    0s ann 1 hold mon-9
    88s bob 1 hold mon-9
    92s bob 1 hold mon-9
    94s ann 1 book mon-9
    """

  answers = """
    #1 ann hold mon-9: on hold
    #2 bob hold mon-9: taken by ann
    #3 bob hold mon-9: on hold
    #4 ann book mon-9: taken by bob
    """

  with_tool(() => expect_answers(file, "--hold 90s --sites 1", answers))
}

test "a hold's time doesn't run while the sites are evenly split" with scenarios {
  file = """
    2s ann 1 hold mon-9
    80s bob 3 book mon-9
    84s ann 1 book mon-9
    """

  answers = """
    #1 ann hold mon-9: on hold
    #2 bob book mon-9: taken by ann
    #3 ann book mon-9: booked
    """

  with_tool(() => expect_answers(file, "--hold 30s --sites 4 --cut 1,2@1s..60s", answers))
}

test "a hold's time doesn't run while three of five sites are down" with scenarios {
  file = """
    2s ann 1 hold mon-9
    85s bob 2 who mon-9
    120s bob 2 book mon-9
    """

  answers = """
    #1 ann hold mon-9: on hold
    #2 bob who mon-9: held by ann
    #3 bob book mon-9: booked
    """

  outages = "--outage 3@1990ms..60s --outage 4@1990ms.. --outage 5@1990ms.."
  with_tool(() => expect_answers(file, "--hold 30s --sites 5 {outages}", answers))
}

test "a hold that was granted before a split runs out during it, and one that wasn't doesn't"
    with scenarios {
  file = """
    1s cy 1 hold tue-9
    4s ann 1 hold mon-9
    80s bob 4 who mon-9
    82s bob 4 who tue-9
    """

  answers = """
    #1 cy hold tue-9: on hold
    #2 ann hold mon-9: on hold
    #3 bob who mon-9: held by ann
    #4 bob who tue-9: free
    """

  with_tool(() => expect_answers(file, "--hold 30s --sites 4 --cut 1,2@3s..60s", answers))
}

test "a hold that a lone site was stuck on has its whole time once the site works again"
    with scenarios {
  file = """
    0s ann 1 hold mon-9
    3s bob 1 hold mon-9
    604s cy 1 who mon-9
    610s cy 1 who mon-9
    """

  answers = """
    #1 ann hold mon-9: on hold
    #2 bob hold mon-9: on hold
    #3 cy who mon-9: held by bob
    #4 cy who mon-9: free
    """

  options = "--sites 1 --hold 5s --outage 1.1@1s.. --outage 1.2@1s..10m"
  with_tool(() => expect_answers(file, options, answers))
}
