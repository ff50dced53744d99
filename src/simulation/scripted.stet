// The clients from a file. Each sends its lines in order, over the network, and goes on asking one
// site after another until it believes an answer.
part of simulation

type ScriptedEvent =
  | line_due(number: Size)
  | no_answer_yet(Request)
  | request_arrives(to: ServerId, Request)
  | answer_arrives(Endorsement<Reply>)

// A client, and the numbers of the lines that it hasn't come to yet.
data ScriptedClient { client: Client, remaining: Deque<Size> = Deque() }

fn Simulation.start_scripted(edit self, lines: [Line]) {
  @transcript = Transcript(lines)
  for at, line in lines {
    newcomer = ScriptedClient { client: Client(line.home, @plan.sites) }
    @scripted_clients.get_or_insert(line.operation.client, newcomer).remaining.push_back(at + 1)
  }

  for name in @scripted_clients.keys() { @schedule_next_line(name) }
}

fn Simulation.handle_scripted(edit self, event: ScriptedEvent) {
  match event {
    :line_due(number) => @begin_line(number)
    :no_answer_yet(request) => @retry_line(request)
    :request_arrives(id, request) => @hand_over(id, request)
    :answer_arrives(endorsement) => @deliver_answer(endorsement)
  }
}

fn Simulation.client_of(self, request: Request) -> edit Client {
  @scripted_clients[request.client()].client
}

fn Simulation.schedule_next_line(edit self, name: Str) {
  number = @scripted_clients[name].remaining.pop_front() else return
  @schedule(max(@now, @transcript.line(number).at), :scripted(:line_due(number)))
}

fn Simulation.begin_line(edit self, number: Size) {
  @transcript.note_sent(number, @now)
  operation = Operation { ..@transcript.line(number).operation.value, sent_at: @now }
  request = Request.issue(number, Frozen.of(operation))
  @client_of(request).begin(request)
  @send_line(request)
}

fn Simulation.retry_line(edit self, request: Request) {
  edit client = @client_of(request)
  if client.open != request { return }
  client.turn_to_next_site()
  @send_line(request)
}

fn Simulation.send_line(edit self, request: Request) {
  home = @client_of(request).home
  site = @client_of(request).site
  @schedule(@now + retry_interval, :scripted(:no_answer_yet(request)))
  for seat in seats {
    id = ServerId { site, seat }
    if @network.send_from_client(home, id, @now) is some(at) {
      @schedule(at, :scripted(:request_arrives(id, request)))
    }
  }
}

fn Simulation.send_answer(edit self, from: ServerId, take answer: Endorsement<Reply>) {
  home = @client_of(answer.statement.request).home
  if @network.send_to_client(from, home, @now) is some(at) {
    @schedule(at, :scripted(:answer_arrives(answer)))
  }
}

fn Simulation.deliver_answer(edit self, endorsement: Endorsement<Reply>) {
  request = endorsement.statement.request
  certificate = @client_of(request).hear(endorsement) else return
  @transcript.note_answer(certificate, @now)
  @audit.check_answer(certificate.statement, @now)
  @schedule_next_line(request.client())
}
