// The simulated links: fast within a site, and slow between sites. Packets may overtake each other.
import random
import ./plan { Plan, is_cut_off, is_stopped }
import ./roster { ServerId }

pub table Link  | shortest: Duration | longest: Duration {
  local         | 100us              | 1ms
  long_distance | 40ms               | 60ms
}

fn link_between(from: ServerId, to: ServerId) -> Link {
  if from.site == to.site { :local } else { :long_distance }
}

// `lost` counts the packets that were dropped, met a cut or found their server down.
pub data Traffic { sent: Size = 0, lost: Size = 0 }

pub type Network { plan: Plan, rng: random.Rng, traffic: [Traffic; 2] = [Traffic {}, Traffic {}] }

pub fn Network.new(plan: Plan) -> Network { Network { plan, rng: random.new(plan.seed) } }

pub fn Network.traffic_on(self, link: Link) -> Traffic { @traffic[Int(link)] }

// Counts a packet, and returns when it will arrive, or none if it won't.
pub fn Network.send(edit self, from: ServerId, to: ServerId, now: Duration) -> Duration? {
  // Nothing reaches a server that's down, or crosses a cut that stands when it leaves or arrives.
  claim if result is some(at) {
    not is_stopped(@plan, to, at)
      and not is_cut_off(@plan, from.site, to.site, now)
      and not is_cut_off(@plan, from.site, to.site, at)
  }

  link = link_between(from, to)
  arrival = now + 1us * @rng.between(link.shortest.micros(), link.longest.micros())
  gets_through = @rng.below(100) >= @plan.loss
    and @plan.can_reach(from, to, now)
    and @plan.can_reach(from, to, arrival)
    and not @plan.is_down(to, arrival)

  edit traffic = @traffic[Int(link)]
  traffic.sent += 1
  if gets_through { return arrival }
  traffic.lost += 1
  none
}
