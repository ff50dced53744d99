import ./fixtures { by_ann }
import ./paxos { Batch }

// Voters that talk directly, with no servers. A message takes one step, which is 100ms.
type Assembly {
  voters: List<Voter>,
  now: Duration = 0s,
  in_flight: List<(SiteId, Outgoing)> = [],
  cut_off: List<SiteId> = [],  // These sites can only reach each other.
  sends_holds: Bool = false,   // A leader accepts its own proposal later if so.
  slow: List<SiteId> = [],     // The clocks of these sites run at half speed.
}

fn Assembly.new(count: SiteCount) -> Assembly {
  Assembly { voters: List.filled_by(count, site => Voter(site, count)) }
}

fn Assembly.run_for(edit self, time: Duration) {
  for _ in 0..time / 100ms {
    arriving = replace(edit @in_flight, [])
    for site in 0..@voters.size {
      edit voter = @voters[site]
      voter.start_step(if @slow.has(site) { @now / 2 } else { @now })
      for (from, each) in arriving {
        if each.to == site and @cut_off.has(from) == @cut_off.has(site) {
          voter.hear(from, each.message)
        }
      }

      for each in voter.finish_step() { @in_flight.push((site, each)) }
    }

    @now += 100ms
  }
}

fn Assembly.submit(edit self, site: SiteId, number: Size) {
  @voters[site].submit(if @sends_holds { by_ann(number, :hold) } else { Request.issue(number) })
}

fn Assembly.orders(self) -> List<List<Size>> {
  @voters.map(
    voter => voter.member.log.flat_map(
      each => each.proposal.batch.requests.map(request => request.number)
    )
  )
}

test "a request that's sent to every site is committed once" {
  count = each(1..=5)
  var assembly = Assembly(count)
  for site in 0..count { assembly.submit(site, 7) }
  assembly.run_for(2s)
  assembly.submit(count - 1, 7)
  assembly.run_for(2s)
  expect assembly.orders().all(order => order == [7])
}

test "the majority replaces a leader that's cut off, which later catches up" {
  var assembly = Assembly(3)
  assembly.submit(2, 1)
  assembly.run_for(2s)

  assembly.cut_off = [0]
  assembly.submit(0, 2)
  assembly.submit(2, 3)
  assembly.run_for(10s)
  expect assembly.orders() == [[1], [1, 3], [1, 3]]

  assembly.cut_off = []
  assembly.run_for(2s)
  expect assembly.orders() == [[1, 3, 2], [1, 3, 2], [1, 3, 2]]
}

test "a leader that hears of a higher ballot stops leading" {
  var assembly = Assembly(3)
  assembly.run_for(1s)
  edit leader = assembly.voters[0]
  leader.hear(1, :heartbeat(Ballot { number: 2, leader: 1 }, 0))
  leader.submit(Request.issue(7))
  expect leader.finish_step() is [Outgoing { to: 1, message: :forward(_) }]
}

test "a decision lists each site that accepted it once, and no other" {
  var assembly = Assembly(5)
  assembly.run_for(1s)
  assembly.submit(0, 7)
  [Outgoing { message: :propose(proposal), .. }, ..] = assembly.voters[0].finish_step()
      .filter(each => each.message is :propose(_))
    else panic("no proposal")

  var other = Member(0, 1)
  ballot = Ballot { number: 9, leader: 0 }
  promise = other.promise(ballot) else panic("no promise")
  rival = other.propose(ballot, [promise], Batch { time: 0s, requests: [Request.issue(8)] })
    else panic("no proposal")

  for (site, accepted) in [(1, proposal), (1, proposal), (2, rival), (3, proposal)] {
    var member = Member(site, 5)
    assembly.voters[0].hear(site, :accept(member.accept(accepted) else panic("not accepted")))
  }

  expect assembly.voters[0].member.log is [only]
    and only.acceptances.map(each => each.site) == [0, 1, 3]
}

test "from the first hold on, a batch has its leader's time, even if that leader only committed the hold" {
  var assembly = Assembly(3)
  assembly.run_for(1s)
  assembly.submit(0, 1)
  assembly.run_for(1s)
  assembly.voters[0].submit(by_ann(2, :hold))
  assembly.run_for(1s)

  assembly.cut_off = [0]
  assembly.run_for(5s)
  assembly.submit(1, 3)
  assembly.run_for(1s)
  expect assembly.voters[2].member.log.map(each => each.proposal.batch.time) == [0s, 2200ms, 8s]
}

test "requests keep their order behind a hold, and only a hold waits for a roll call" {
  var assembly = Assembly(3)
  assembly.run_for(1s)
  for request in [Request.issue(1), by_ann(2, :hold), Request.issue(3)] {
    assembly.voters[0].submit(request)
  }

  assembly.run_for(100ms)
  assembly.voters[0].start_step(assembly.now)
  assembly.voters[0].submit(by_ann(4, :hold))
  assembly.run_for(2s)

  batches = assembly.voters[2].member.log.map(each => each.proposal.batch)
  expect batches.map(each => (each.time, each.requests.size)) == [(1s, 1), (1200ms, 2), (1400ms, 1)]
  expect assembly.orders()[2] == [1, 2, 3, 4]
}

test "a hold needs prompt answers to one roll call, from a majority of distinct sites" {
  (site, call, time, is_proposed) = each(
    (2, 1s, 1500ms, true),
    (2, 1s, 1501ms, false),
    (2, 400ms, 1100ms, false),
    (1, 1s, 1100ms, false),
  )

  var assembly = Assembly(5)
  assembly.run_for(1s)
  edit leader = assembly.voters[0]
  leader.submit(by_ann(7, :hold))
  expect leader.step(1s).has(:roll_call(1s))
  leader.hear(1, :present(1s))
  leader.hear(site, :present(call))
  expect leader.step(time).any(each => each is :propose(_)) == is_proposed
}

test "from the first hold on, a leader accepts its own proposal only when that makes a majority" {
  var assembly = Assembly(5)
  assembly.sends_holds = each(false, true)
  assembly.run_for(1s)
  assembly.submit(0, 7)
  assembly.run_for(1s)

  assembly.cut_off = [0, 1]
  assembly.voters[0].submit(Request.issue(8))
  assembly.run_for(1s)
  votes = assembly.voters[..2].map(voter => voter.member.accepted.count(each => each.slot == 1))
  expect votes[1] > 0 and (votes[0] == 0) == assembly.sends_holds
}

test "a lone site doesn't date a hold by a step that it was stuck on" {
  var voter = Voter(0, 1)
  _ = voter.step(0s)
  voter.submit(by_ann(7, :hold))
  _ = voter.step(2s)
  for _ in 0..2 {
    expect voter.member.log.is_empty() and voter.deadline() <= 1h
    _ = voter.step(1h)
  }

  expect voter.member.log is [only] and only.proposal.batch.time == 1h
}

test "an even split commits nothing" {
  var assembly = Assembly(4)
  assembly.run_for(1s)
  assembly.cut_off = [0, 1]
  for site in 0..4 { assembly.submit(site, site) }
  assembly.run_for(20s)
  expect assembly.orders().all(order => order.is_empty())
}

type Number = Int where 0 <= it < 6
type Event = submit(site: Number, Number) | cut(List<Number>) | wait(tenths: u8)

test "after any cuts, every site ends with each request once, in one order" (
  last_site: Number,
  events: List<Event>,
) {
  var assembly = Assembly(last_site + 1), submitted = Set<Size>()
  assembly.sends_holds = each(false, true)
  for event in events {
    match event {
      :submit(site, number) => {
        assembly.submit(site % (last_site + 1), number)
        submitted.add(number)
      }
      :cut(sites) => assembly.cut_off = sites.map(site => Size(site))
      :wait(tenths) => assembly.run_for(100ms * (tenths % 40))
    }
  }

  assembly.cut_off = []
  assembly.run_for(10s)
  orders = assembly.orders()
  expect orders.all(order => order == orders[0])
  expect orders[0].sorted() == submitted.keys().sorted()
}

// Takes a step in which it hears these messages from the first site, and returns what it says.
fn Voter.step(edit self, time: Duration, messages: [Message] = []) -> List<Message> {
  @start_step(time)
  for message in messages { @hear(0, message) }
  @finish_step().map(each => each.message)
}

test "a site with an overdue request campaigns once in its turn, though its leader is alive" {
  // The second of three sites has turn 2 from 5s, turn 5 from 20s, and turn 8 from 35s.
  (sent, due, turn) = each((0s, 20s, 5), (12s, 22s, 5), (15s, 35s, 8))
  heartbeat = Message.heartbeat(Ballot { number: 1, leader: 0 }, 0)
  var voter = Voter(1, 3)
  for second in 0..due / 1s {
    expect voter.step(1s * second, [heartbeat]).all(each => each is :forward(_))
    if 1s * second == sent { voter.submit(Request.issue(7)) }
  }

  expect voter.deadline() == due
  expect voter.step(due)
    == List.filled(2, Message.campaign(Ballot { turn, number: 2, leader: 1 }, 0))
  expect voter.step(due + 1s).is_empty()
}

test "once a site has used its turn, no other can outbid it until the turn ends" {
  time = each(24999ms, 25s)
  var voter = Voter(2, 3)
  _ = voter.step(24s, [:campaign(Ballot { turn: 5, number: 2, leader: 1 }, 0)])
  replies = voter.step(time, [:campaign(Ballot { turn: 5, number: 3, leader: 0 }, 0)])
  expect replies.is_empty() == (time < 25s)
}

// A liar whose site has a server down can't make that site lie, but it decides which of the site's
// messages get in or out, and when. It can hold back the site's clock, too.
type Kind =
  | forward
  | campaign
  | promise
  | propose
  | accept
  | decided
  | heartbeat
  | fetch
  | roll_call
  | present

table kind_of(message: Message) -> Kind {
  :forward(_)      => :forward
  :campaign(_, _)  => :campaign
  :promise(_)      => :promise
  :propose(_)      => :propose
  :accept(_)       => :accept
  :decided(_)      => :decided
  :heartbeat(_, _) => :heartbeat
  :fetch(_)        => :fetch
  :roll_call(_)    => :roll_call
  :present(_)      => :present
}

// Messages in `saved` go out only when a healthy site campaigns or proposes, to spoil its attempt.
// If it `saves_time`, it holds back the clock so that the site can time out at such a moment.
data Censorship { unheard: List<Kind>, unsent: List<Kind>, saved: List<Kind>, saves_time: Bool }

// Has the site time out now, unless that would put its clock in the future.
fn Assembly.hurry(edit self, site: SiteId) {
  edit voter = @voters[site]
  voter.start_step(min(voter.deadline(), @now))
  for each in voter.finish_step() { @in_flight.push((site, each)) }
}

fn Assembly.run_censored(edit self, time: Duration, captives: [SiteId], censorship: Censorship) {
  if censorship.saves_time { @slow = copy captives }
  var held = List<(SiteId, Outgoing)>(), is_time_to_spoil = false
  for _ in 0..time / 100ms {
    @run_for(100ms)
    if is_time_to_spoil {
      for site in copy @slow { @hurry(site) }
    }

    is_time_to_spoil = false
    for (from, each) in replace(edit @in_flight, []) {
      kind = kind_of(each.message)
      is_captive = captives.has(from)
      if not is_captive and kind is :campaign | :propose { is_time_to_spoil = true }
      if captives.has(each.to) and censorship.unheard.has(kind) { continue }
      if is_captive and censorship.saved.has(kind) {
        held.push((from, each))
      } else if not (is_captive and censorship.unsent.has(kind)) {
        @in_flight.push((from, each))
      }
    }

    if is_time_to_spoil { @in_flight = replace(edit held, []) + @in_flight }
  }
}

test "whatever a minority of sites is let hear and say, a healthy site's request is committed" (
  extra_sites: Number,
  picks: List<Number>,
  censorship: Censorship,
  asked: Number,
  start: Number,
) {
  count = 3 + extra_sites % 3
  captives = copy picks.map(pick => Size(pick % count)).first_items((count - 1) / 2)
  healthy = List.filled_by(count, site => Size(site)).filter(site => not captives.has(site))
  site = healthy[asked % healthy.size]

  var assembly = Assembly(count)
  assembly.sends_holds = each(false, true)
  assembly.run_for(100ms * start)
  assembly.submit(site, 7)
  assembly.run_censored(60s, captives, censorship)
  expect assembly.orders()[site] == [7]
}

test "a leader that keeps its decisions to itself is replaced, even if it can outbid at will" {
  censorship = each(
    Censorship { unheard: [], unsent: [], saved: [:decided], saves_time: false },
    Censorship { unheard: [], unsent: [:decided], saved: [], saves_time: true },
  )

  var assembly = Assembly(3)
  assembly.submit(1, 7)
  assembly.run_censored(21s, [0], censorship)
  expect assembly.orders()[1] == [7]
}
