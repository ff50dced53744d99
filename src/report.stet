// What the command prints about a run.
import unicode
import ./plan { Plan }
import ./roster { SiteId, servers_per_site }
import ./simulation { Outcome, Standing }

pub fn of(plan: Plan, outcome: Outcome) -> Text {
  [order(plan, outcome), standings(outcome), traffic(outcome), "{verdict(plan, outcome)}\n"].join(
    "\n"
  )
}

fn seconds(time: Duration) -> Text { "{time.ms() / 1000}.{(time.ms() % 1000).zero_pad(3)}s" }

fn site_list(sites: [SiteId]) -> Text { sites.map(site => "{site + 1}").join(" ") }

fn order(plan: Plan, outcome: Outcome) -> Text {
  if outcome.order.is_empty() { return "No request was committed.\n" }

  var rows: List<List<Text>> = [["position", "request", "sent", "committed", "accepted by sites"]]
  for position, commit in outcome.order {
    number = commit.request.number
    rows.push([
      "{position + 1}",
      "#{number}",
      seconds(plan.sent_at(number)),
      seconds(commit.at),
      site_list(commit.accepted_by),
    ])
  }

  unicode.format_table(rows, [:right, :right, :right, :right, :left])
}

fn standing(server: Standing) -> Text {
  if server.liar is some(strategy) { return strategy.word }
  if server.is_down { "{server.committed}, down" } else { "{server.committed}" }
}

fn standings(outcome: Outcome) -> Text {
  var rows: List<List<Text>> = [
    ["requests committed by", "server 1", "server 2", "server 3", "server 4"],
  ]
  for servers in outcome.servers.chunks(servers_per_site) {
    var row: List<Text> = ["site {servers[0].id.site + 1}"]
    for server in servers { row.push(standing(server)) }
    rows.push(row)
  }

  unicode.format_table(rows, [:left, :right, :right, :right, :right])
}

fn traffic(outcome: Outcome) -> Text {
  rows: List<List<Text>> = [
    ["messages", "sent", "lost"],
    ["local", outcome.local.sent.with_commas(), outcome.local.lost.with_commas()],
    [
      "long-distance",
      outcome.long_distance.sent.with_commas(),
      outcome.long_distance.lost.with_commas(),
    ],
  ]

  counts = unicode.format_table(rows, [:left, :right, :right])
  if outcome.forgeries_refused == 0 { return counts }
  "{counts}Honest servers refused {outcome.forgeries_refused.with_noun("bad certificate", "bad certificates")}.\n"
}

fn verdict(plan: Plan, outcome: Outcome) -> Text {
  at = seconds(outcome.ended_at)
  tally = "{outcome.order.size.with_commas()} of {plan.requests.with_noun("request", "requests")} committed"
  match outcome.ending {
    :finished => "Finished at {at}, with {tally}. The honest servers agree."
    :stalled => "Gave up at {at}, with {tally}. The honest servers agree as far as each has got."
    :broken(breach) => "A rule broke at {at}: {breach}."
  }
}
