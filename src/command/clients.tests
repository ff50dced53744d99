// What clients are told when they book, cancel and ask.
import server/scenarios
import /src/main { expect_answers, with_tool }

test "each request gets its answer, whatever the order of the file's times" with scenarios {
  file = """
    # Monday's clinic
    4s bob 2 book mon-9
    4s bob 2 cancel mon-9
    12s bob 2 book mon-9

    0s ann 1 who mon-9
    0s ann 1 book mon-9
    0s ann 1 book mon-9
    8s ann 1 cancel mon-9
    1s ann 1 who mon-9
    16s cy 3 who mon-9
    16s cy 3 cancel mon-10
    """

  answers = """
    #1 bob book mon-9: taken by ann
    #2 bob cancel mon-9: not yours
    #3 bob book mon-9: booked
    #4 ann who mon-9: free
    #5 ann book mon-9: booked
    #6 ann book mon-9: taken by ann
    #7 ann cancel mon-9: cancelled
    #8 ann who mon-9: free
    #9 cy who mon-9: held by bob
    #10 cy cancel mon-10: not yours
    """

  with_tool(() => expect_answers(file, "", answers))
}

test "liars and lost messages change no answer" with scenarios {
  file = """
    0s ann 2 book mon-9
    0s ann 2 cancel mon-9
    0s ann 2 book tue-9
    200s bob 3 book tue-9
    200s bob 3 book mon-9
    400s cy 1 who mon-9
    """

  answers = """
    #1 ann book mon-9: booked
    #2 ann cancel mon-9: cancelled
    #3 ann book tue-9: booked
    #4 bob book tue-9: taken by ann
    #5 bob book mon-9: booked
    #6 cy who mon-9: held by bob
    """

  options = "--liar 1.1=two-faced --liar 2.3=forger --liar 3.2=staller --loss 10 --patience 300s"
  with_tool(() => expect_answers(file, options, answers))
}

test "a client whose home is down tries the next site, and stays there" with scenarios {
  file = """
    3s ann 1 book mon-9
    4s bob 3 book mon-9
    10s ann 1 book tue-9
    11s bob 3 book tue-9
    """

  answers = """
    #1 ann book mon-9: taken by bob
    #2 bob book mon-9: booked
    #3 ann book tue-9: booked
    #4 bob book tue-9: taken by ann
    """

  options = "--outage 1@1s.."
  with_tool(() => expect_answers(file, options, answers))
}

test "an answer that's held up is still the original one" with scenarios {
  file = """
    2s ann 2 who mon-9
    2s ann 2 who mon-9
    4s bob 1 book mon-9
    """

  answers = """
    #1 ann who mon-9: free
    #2 ann who mon-9: held by bob
    #3 bob book mon-9: booked
    """

  options = "--cut 2@2110ms..10s"
  with_tool(() => expect_answers(file, options, answers))
}

test "a client that's cut off for good gets no answer, and sends no more" with scenarios {
  file = """
    0s cy 3 book mon-9
    3s cy 3 book tue-9
    4s cy 3 cancel mon-9
    12s bob 2 book tue-9
    12s bob 2 who mon-9
    """

  answers = """
    #1 cy book mon-9: booked
    #2 cy book tue-9: no answer
    #3 cy cancel mon-9: not sent
    #4 bob book tue-9: booked
    #5 bob who mon-9: held by cy
    """

  options = "--cut 3@2s.."
  with_tool(() => expect_answers(file, options, answers))
}

test "a client on a minority's side is answered once the cut ends" with scenarios {
  file = """
    2s ann 1 book mon-9
    10s bob 4 book mon-9
    60s ann 1 who mon-9
    """

  answers = """
    #1 ann book mon-9: taken by bob
    #2 bob book mon-9: booked
    #3 ann who mon-9: held by bob
    """

  options = "--sites 5 --cut 1,2@1s..20s"
  with_tool(() => expect_answers(file, options, answers))
}

test "a site that has had two servers for 12 hours is soon working with a third" with scenarios {
  set_time_limit(120s)
  file = "0s ann 1 book a\n2s bob 1 book b"
  options = "--sites 1 --outage 1.1@1s.. --outage 1.2@1s..12h --patience 6s"
  with_tool(() => expect_answers(file, options, "#1 ann book a: booked\n#2 bob book b: booked"))
}
