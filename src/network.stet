// The simulated links: fast within a site, and slow between sites. Packets may overtake each other.
import random
import ./plan { Plan, is_cut_off, is_stopped }
import ./roster { ServerId, SiteId }

pub table Link  | shortest: Duration | longest: Duration {
  local         | 100us              | 1ms
  long_distance | 40ms               | 60ms
}

fn link_between(from: SiteId, to: SiteId) -> Link {
  if from == to { :local } else { :long_distance }
}

// `lost` counts the packets that were dropped, met a cut or found their server down.
pub data Traffic { sent: Size = 0, lost: Size = 0 }

fn Traffic.count(edit self, arrival: Duration?) {
  @sent += 1
  if arrival is none { @lost += 1 }
}

pub type Network {
  plan: Plan,
  rng: random.Rng,
  traffic: [Traffic; 2] = [Traffic {}, Traffic {}],  // Between servers.
  pub readonly client_traffic: Traffic = Traffic {},
}

pub fn Network.new(plan: Plan) -> Network { Network { plan, rng: random.new(plan.seed) } }

pub fn Network.traffic_on(self, link: Link) -> Traffic { @traffic[Int(link)] }

// Counts a packet, and returns when it will arrive, or none if it won't.
pub fn Network.send(edit self, from: ServerId, to: ServerId, now: Duration) -> Duration? {
  // Nothing reaches a server that's down, or crosses a cut that stands when it leaves or arrives.
  claim if result is some(at) {
    not is_stopped(@plan, to, at)
      and not is_cut_off(@plan, from.site, to.site, now)
      and not is_cut_off(@plan, from.site, to.site, at)
  }

  arrival = @travel_to_server(from.site, to, now)
  @traffic[Int(link_between(from.site, to.site))].count(arrival)
  arrival
}

// A client's packets travel as if it were at its home.
pub fn Network.send_from_client(edit self, home: SiteId, to: ServerId, now: Duration) -> Duration? {
  claim if result is some(at) {
    not is_stopped(@plan, to, at)
      and not is_cut_off(@plan, home, to.site, now)
      and not is_cut_off(@plan, home, to.site, at)
  }

  arrival = @travel_to_server(home, to, now)
  @client_traffic.count(arrival)
  arrival
}

// An outage at its home doesn't stop a client.
pub fn Network.send_to_client(edit self, from: ServerId, home: SiteId, now: Duration) -> Duration? {
  claim if result is some(at) {
    not is_cut_off(@plan, from.site, home, now) and not is_cut_off(@plan, from.site, home, at)
  }

  arrival = @travel(from.site, home, now)
  @client_traffic.count(arrival)
  arrival
}

fn Network.travel_to_server(edit self, from: SiteId, to: ServerId, now: Duration) -> Duration? {
  arrival = try @travel(from, to.site, now)
  if @plan.is_down(to, arrival) { none } else { arrival }
}

fn Network.travel(edit self, from: SiteId, to: SiteId, now: Duration) -> Duration? {
  link = link_between(from, to)
  arrival = now + 1us * @rng.between(link.shortest.micros(), link.longest.micros())
  gets_through = @rng.below(100) >= @plan.loss
    and @plan.can_reach(from, to, now)
    and @plan.can_reach(from, to, arrival)

  if gets_through { arrival } else { none }
}
