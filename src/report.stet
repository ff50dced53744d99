// What the command prints about a run.
import unicode
import ./paxos { Ballot }
import ./plan { Plan }
import ./request { Request }
import ./roster { SiteId, servers_per_site }
import ./simulation { Departure, Outcome, Standing }
import ./voter { Message }

pub fn of(plan: Plan, outcome: Outcome) -> Text {
  summary = [
    order(plan, outcome),
    standings(outcome),
    traffic(outcome),
    "{verdict(plan, outcome)}\n",
  ].join("\n")
  if outcome.departures.is_empty() {
    summary
  } else {
    "{departures(outcome.departures)}\n{summary}"
  }
}

fn seconds(time: Duration) -> Text { "{time.ms() / 1000}.{(time.ms() % 1000).zero_pad(3)}s" }

fn site_list(sites: [SiteId]) -> Text { sites.map(site => "{site + 1}").join(" ") }

fn request_list(requests: [Request]) -> Text { requests.map(each => "#{each.number}").join(" ") }

fn ballot_name(ballot: Ballot) -> Text {
  name = "ballot {ballot.number}/{ballot.leader + 1}"
  if ballot.turn == 0 { name } else { "{name} of turn {ballot.turn}" }
}

fn describe(message: Message) -> Text {
  match message {
    :forward(requests) => "forward {request_list(requests)}"
    :campaign(ballot, _) => "campaign for {ballot_name(ballot)}"
    :promise(promise) => "promise {ballot_name(promise.ballot)}"
    :propose(proposal) => "propose {request_list(proposal.batch)} for slot {proposal.slot + 1}"
    :accept(acceptance) => "accept slot {acceptance.slot + 1}"
    :decided(decision) => "slot {decision.proposal.slot + 1} is decided"
    :heartbeat(_, _) => "heartbeat"
    :fetch(slot) => "fetch from slot {slot + 1}"
  }
}

fn departures(all: [Departure]) -> Text {
  var rows: List<List<Text>> = [["time", "sites", "endorsed by", "says"]]
  for departure in all {
    dispatch = departure.certificate.statement
    rows.push([
      seconds(departure.at),
      "{dispatch.from + 1} > {dispatch.to + 1}",
      departure.certificate.endorsements.map(each => "{each.signer}").join(" "),
      dispatch.messages.map(describe).join(", "),
    ])
  }

  unicode.format_table(rows, [:right, :left, :left, :left])
}

fn order(plan: Plan, outcome: Outcome) -> Text {
  if outcome.order.is_empty() { return "No request was committed.\n" }

  var rows: List<List<Text>> = [["position", "request", "sent", "committed", "accepted by sites"]]
  for position, commit in outcome.order {
    number = commit.request.number
    rows.push([
      "{position + 1}",
      "#{number}",
      seconds(plan.sent_at(number)),
      seconds(commit.at),
      site_list(commit.accepted_by),
    ])
  }

  unicode.format_table(rows, [:right, :right, :right, :right, :left])
}

fn standing(server: Standing) -> Text {
  if server.liar is some(strategy) { return strategy.word }
  if server.is_down { "{server.committed}, down" } else { "{server.committed}" }
}

fn standings(outcome: Outcome) -> Text {
  var rows: List<List<Text>> = [
    ["requests committed by", "server 1", "server 2", "server 3", "server 4"],
  ]
  for servers in outcome.servers.chunks(servers_per_site) {
    var row: List<Text> = ["site {servers[0].id.site + 1}"]
    for server in servers { row.push(standing(server)) }
    rows.push(row)
  }

  unicode.format_table(rows, [:left, :right, :right, :right, :right])
}

fn traffic(outcome: Outcome) -> Text {
  rows: List<List<Text>> = [
    ["messages", "sent", "lost"],
    ["local", outcome.local.sent.with_commas(), outcome.local.lost.with_commas()],
    [
      "long-distance",
      outcome.long_distance.sent.with_commas(),
      outcome.long_distance.lost.with_commas(),
    ],
  ]

  counts = unicode.format_table(rows, [:left, :right, :right])
  if outcome.forgeries_refused == 0 { return counts }
  "{counts}Honest servers refused {outcome.forgeries_refused.with_noun("bad certificate", "bad certificates")}.\n"
}

fn verdict(plan: Plan, outcome: Outcome) -> Text {
  at = seconds(outcome.ended_at)
  tally = "{outcome.order.size.with_commas()} of {plan.requests.with_noun("request", "requests")} committed"
  match outcome.ending {
    :finished => "Finished at {at}, with {tally}. The honest servers agree."
    :stalled => {
      caveat = if outcome.order.size == plan.requests { ", but not everywhere" } else { "" }
      "Gave up at {at}, with {tally}{caveat}. No honest servers disagree."
    }
    :broken(breach) => "A rule broke at {at}: {breach}."
  }
}
