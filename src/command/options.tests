// The command line and the file of clients, and what the command refuses.
import server/scenarios { CommandResult, run_command, write_file }
import /src/main { expect_answers, run_clients, with_tool }

fn usage_error(message: Str) -> CommandResult {
  CommandResult { exit_code: 2, stderr: "sitevote: {message} (see --help)\n" }
}

test "--interval spaces out the generated requests" with scenarios {
  with_tool(() => {
    expect run_command("--requests 2 --interval 3s").stdout.contains("#2  3.000s")
  })
}

test "a second --clients replaces the first" with scenarios {
  with_tool(() => {
    write_file("later.txt", "0s bob 2 who tue-9")
    expect_answers("0s ann 1 book mon-9", "--clients later.txt", "#1 bob who tue-9: free")
  })
}

test "it refuses a run with no sites" with scenarios {
  with_tool(() => {
    expect run_command("--sites 0") == usage_error("--sites must be at least 1, and not too large")
  })
}

test "it refuses a fault at a site that doesn't exist" with scenarios {
  with_tool(() => {
    expect run_command("--outage 4.1") == usage_error("--outage names a site that doesn't exist")
    expect run_command("--liar 4.1=silent") == usage_error("--liar names a site that doesn't exist")
    expect run_command("--cut 1,4") == usage_error("--cut names a site that doesn't exist")
  })
}

test "it refuses two strategies for one liar" with scenarios {
  with_tool(() => {
    expect run_command("--liar 1.1=silent --liar 1.1=two-faced")
      == usage_error("--liar names a server twice")
  })
}

test "it refuses clients with an option for generated requests, even at its default"
    with scenarios {
  with_tool(() => {
    expect run_clients("0s ann 1 book mon-9\n", "--requests 6")
      == usage_error("--clients can't be used with --requests")
    expect run_clients("0s ann 1 book mon-9\n", "--interval 200ms")
      == usage_error("--clients can't be used with --interval")
  })
}

test "it refuses --answers without clients, or with a trace" with scenarios {
  with_tool(() => {
    expect run_command("--answers") == usage_error("--answers needs --clients")
    expect run_clients("0s ann 1 book mon-9\n", "--answers --trace")
      == usage_error("--answers can't be used with --trace")
  })
}

test "it refuses a hold of no length, or without clients" with scenarios {
  with_tool(() => {
    file = "0s ann 1 hold mon-9\n"
    expect run_clients(file, "--hold 0s") == usage_error("--hold must be more than 0s")
    expect run_clients(file, "--hold -1s")
      == usage_error("--hold has to be a length of time, such as 250ms, 30s or 1h30m")
    expect run_command("--hold {each("5s", "10s")}") == usage_error("--hold needs --clients")
  })
}

test "a file of clients may have odd spacing, and names that are also the program's words"
    with scenarios {
  file = "\u{feff}# Monday\r\n \t\r\n  # Early\r\n 0s\tfree  1 hold hold \r\n1.5s bob 2 who hold"
  answers = "#1 free hold hold: on hold\n#2 bob who hold: held by free"
  with_tool(() => expect_answers(file, "", answers))
}

test "it names the first bad line of a file of clients" with scenarios {
  with_tool(() => {
    two_homes = "# Two homes\n0s ann 1 book mon-9\n\n1s ann 2 who mon-9\n2s bob 4 who mon-9\n"
    expect run_clients(two_homes) == CommandResult {
      exit_code: 2,
      stderr: "sitevote: --clients: line 4: HOME has to be the same on all of a client's lines\n",
    }

    not_text = run_clients(concat(["# caf", [0xe9], "\n0s ann 1 who caf", [0xe9]]))
    expect not_text.exit_code == 2 and not_text.stderr.contains("line 2: APPOINTMENT")
  })
}

test "it refuses a file of clients that it can't read" with scenarios {
  with_tool(() => {
    expect run_command("--clients day.txt") == CommandResult {
      exit_code: 2,
      stderr: "sitevote: --clients: \"day.txt\": no such file or folder\n",
    }
  })
}
