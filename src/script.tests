fn line(at: Duration, client: Str, home: SiteId, action: Action, appointment: Str) -> Line {
  Line { at, home, operation: Frozen.of(Operation { client, action, appointment }) }
}

test "it keeps the file's order, and skips blank lines and comments" {
  text = "# Monday\n1.5s ann 2 book mon-9\n\n0s b-2 3 cancel 7\n1m ann 2 who mon-9"
  expect parse(text, 3) == [
    line(1500ms, "ann", 1, :book, "mon-9"),
    line(0s, "b-2", 2, :cancel, "7"),
    line(1m, "ann", 1, :who, "mon-9"),
  ]
}

expect parse("", 3).is_empty()

test "it allows extra spaces, and what other editors put in a file" {
  expect parse("\u{feff}# Monday\r\n \t\r\n  # Early\r\n 0s\tann  1 who mon \r\n", 1)
    == [line(0s, "ann", 0, :who, "mon")]
}

test "it names the first bad line, counting those that it skips" {
  (bad, problem): (Str, Problem) = each(
    ("0s bob 1 book", :bad_shape),
    ("0s bob 1 book mon # early", :bad_shape),
    ("soon bob 1 book mon", :bad_time),
    ("5 bob 1 book mon", :bad_time),
    ("-1s bob 1 book mon", :bad_time),
    ("0s Bob 1 book mon", :bad_name),
    ("0s zoë 1 book mon", :bad_name),
    ("0s bob 0 book mon", :bad_home),
    ("0s bob 4 book mon", :bad_home),
    ("0s bob 1.1 book mon", :bad_home),
    ("0s bob 99999999999999999999 book mon", :bad_home),
    ("0s bob 1 Book mon", :bad_action),
    ("0s bob 1 book mon_9", :bad_appointment),
    ("0s ann 2 book mon", :second_home),
  )

  text = "# Monday\n0s ann 1 who mon\n\n{bad}\nnonsense\n"
  expect parse(text, 3) fails BadLine { number: 4, problem: found } and found == problem
}
