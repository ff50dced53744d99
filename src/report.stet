// What the command prints about a run.
import unicode
import ./audit { Breach }
import ./endorsement { Certificate }
import ./network { Traffic }
import ./outcome { Outcome, Standing }
import ./paxos { Ballot }
import ./plan { Plan }
import ./request { Request }
import ./roster { SiteId, servers_per_site }
import ./trace { Departure }
import ./transcript { Exchange }
import ./voter { Message }

pub const patience_hint = "A majority of sites was still working, so a longer --patience may help."

pub fn of(plan: Plan, outcome: Outcome) -> Text {
  clients = match plan.workload {
    :generated(_) => ClientParts {}
    :scripted(_) => client_parts(outcome)
  }

  var parts = List<Text>()
  if not outcome.departures.is_empty() { parts.push(departures(outcome.departures)) }
  parts.push(order(plan, outcome))
  if clients.listing is some(listing) { parts.push(listing) }
  parts.append([standings(outcome), traffic(outcome, clients.traffic_row)])
  parts.push("{verdict(plan, outcome, clients.answered)}\n")
  parts.join("\n")
}

// What clients from a file add to a report.
data ClientParts { listing: Text? = none, traffic_row: List<Text>? = none, answered: Text = "" }

fn client_parts(outcome: Outcome) -> ClientParts {
  ClientParts {
    listing: exchanges(outcome.transcript.exchanges),
    traffic_row: traffic_row("client", outcome.client_traffic),
    answered: ", and {outcome.transcript.answered.with_commas()} answered",
  }
}

pub fn answers_only(outcome: Outcome) -> Text {
  var lines = ""
  for at, exchange in outcome.transcript.exchanges {
    asked = exchange.line.operation
    lines.add(
      "#{at + 1} {asked.client} {asked.action.name} {asked.appointment}: {answer(exchange)}\n"
    )
  }

  lines
}

fn seconds(time: Duration) -> Text { "{time.ms() / 1000}.{(time.ms() % 1000).zero_pad(3)}s" }

fn site_list(sites: [SiteId]) -> Text { sites.map(site => "{site + 1}").join(" ") }

fn request_list(requests: [Request]) -> Text { requests.map(each => "#{each.number}").join(" ") }

fn endorsers<T>(certificate: Certificate<T>) -> Text {
  certificate.endorsements.map(each => "{each.signer}").join(" ")
}

fn ballot_name(ballot: Ballot) -> Text {
  name = "ballot {ballot.number}/{ballot.leader + 1}"
  if ballot.turn == 0 { name } else { "{name} of turn {ballot.turn}" }
}

fn describe(message: Message) -> Text {
  match message {
    :forward(requests) => "forward {request_list(requests)}"
    :campaign(ballot, _) => "campaign for {ballot_name(ballot)}"
    :promise(promise) => "promise {ballot_name(promise.ballot)}"
    :propose(proposal) =>
      "propose {request_list(proposal.batch.requests)} for slot {proposal.slot + 1}"
    :accept(acceptance) => "accept slot {acceptance.slot + 1}"
    :decided(decision) => "slot {decision.proposal.slot + 1} is decided"
    :heartbeat(_, _) => "heartbeat"
    :fetch(slot) => "fetch from slot {slot + 1}"
    :roll_call(_) => "roll call"
    :present(_) => "present"
  }
}

fn departures(all: [Departure]) -> Text {
  var rows: List<List<Text>> = [["time", "sites", "endorsed by", "says"]]
  for departure in all {
    dispatch = departure.certificate.statement
    rows.push([
      seconds(departure.at),
      "{dispatch.from + 1} > {dispatch.to + 1}",
      endorsers(departure.certificate),
      dispatch.messages.map(describe).join(", "),
    ])
  }

  unicode.format_table(rows, [:right, :left, :left, :left])
}

fn order(plan: Plan, outcome: Outcome) -> Text {
  if outcome.order.is_empty() { return "No request was committed.\n" }

  var rows: List<List<Text>> = [["position", "request", "sent", "committed", "accepted by sites"]]
  for position, commit in outcome.order {
    rows.push([
      "{position + 1}",
      "#{commit.request.number}",
      seconds(plan.workload.first_sent_at(commit.request)),
      seconds(commit.at),
      site_list(commit.accepted_by),
    ])
  }

  unicode.format_table(rows, [:right, :right, :right, :right, :left])
}

fn answer(exchange: Exchange) -> Text {
  if exchange.receipt is some(receipt) { return "{receipt.certificate.statement.answer}" }
  if exchange.sent_at is none { "not sent" } else { "no answer" }
}

fn exchanges(all: [Exchange]) -> Text {
  var rows: List<List<Text>> = [
    ["request", "client", "action", "appointment", "answer", "sent", "answered", "endorsed by"],
  ]
  for at, exchange in all {
    operation = exchange.line.operation
    var row: List<Text> = [
      "#{at + 1}",
      operation.client,
      operation.action.name,
      operation.appointment,
      answer(exchange),
    ]
    if exchange.sent_at is some(sent_at) { row.push(seconds(sent_at)) }
    if exchange.receipt is some(receipt) {
      row.append([seconds(receipt.at), endorsers(receipt.certificate)])
    }

    rows.push(row)
  }

  listing = unicode.format_table(rows, [:right, :left, :left, :left, :left, :right, :right, :left])
  "{listing}{waits(all.filter_map(each => try each.receipt?.at - try each.sent_at))}\n"
}

fn waits(all: [Duration]) -> Text {
  longest = all.max() else return "No request was answered."
  median = all.sorted()[(all.size - 1) / 2]
  "The median wait was {seconds(median)}, and the longest was {seconds(longest)}."
}

fn standing(server: Standing) -> Text {
  if server.liar is some(strategy) { return strategy.word }
  if server.is_down { "{server.committed}, down" } else { "{server.committed}" }
}

fn standings(outcome: Outcome) -> Text {
  var rows: List<List<Text>> = [
    ["requests committed by", "server 1", "server 2", "server 3", "server 4"],
  ]
  for servers in outcome.servers.chunks(servers_per_site) {
    var row: List<Text> = ["site {servers[0].id.site + 1}"]
    for server in servers { row.push(standing(server)) }
    rows.push(row)
  }

  unicode.format_table(rows, [:left, :right, :right, :right, :right])
}

fn traffic_row(name: Str, counts: Traffic) -> List<Text> {
  [name, counts.sent.with_commas(), counts.lost.with_commas()]
}

fn traffic(outcome: Outcome, client_row: List<Text>?) -> Text {
  var rows: List<List<Text>> = [
    ["messages", "sent", "lost"],
    traffic_row("local", outcome.local),
    traffic_row("long-distance", outcome.long_distance),
  ]
  if client_row is some(row) { rows.push(row) }

  counts = unicode.format_table(rows, [:left, :right, :right])
  if outcome.forgeries_refused == 0 { return counts }
  "{counts}Honest servers refused {outcome.forgeries_refused.with_noun("bad certificate", "bad certificates")}.\n"
}

fn verdict(plan: Plan, outcome: Outcome, answers: Str) -> Text {
  at = seconds(outcome.ended_at)
  total = plan.workload.request_count()
  committed =
    "{outcome.order.size.with_commas()} of {total.with_noun("request", "requests")} committed"
  match outcome.ending {
    :finished => "Finished at {at}, with {committed}{answers}. The honest servers agree."
    :stalled(stall) => {
      hint = if stall.is_short_of_patience { "{patience_hint}\n" } else { "" }
      caveat = if stall.undone is :catching_up { ", but not everywhere" } else { "" }
      "{hint}Gave up at {at}, with {committed}{caveat}{answers}. No honest servers disagree."
    }
    :broken(breach) => broken_rule(breach, outcome.ended_at)
  }
}

pub fn broken_rule(breach: Breach, at: Duration) -> Text {
  "A rule broke at {seconds(at)}: {breach}."
}
