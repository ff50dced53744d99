// The simulated links: fast within a site, and slow between sites. Packets may overtake each other.
import random
import ./roster { ServerId }

pub table Link  | shortest: Duration | longest: Duration {
  local         | 100us              | 1ms
  long_distance | 40ms               | 60ms
}

fn link_between(from: ServerId, to: ServerId) -> Link {
  if from.site == to.site { :local } else { :long_distance }
}

pub data Traffic { sent: Size = 0 }

pub type Network { rng: random.Rng, traffic: [Traffic; 2] = [Traffic {}, Traffic {}] }

pub fn Network.new(seed: Int) -> Network { Network { rng: random.new(seed) } }

pub fn Network.traffic_on(self, link: Link) -> Traffic { @traffic[Int(link)] }

// Counts a packet, and returns when it will arrive.
pub fn Network.send(edit self, from: ServerId, to: ServerId, now: Duration) -> Duration {
  link = link_between(from, to)
  @traffic[Int(link)].sent += 1
  now + 1us * @rng.between(link.shortest.micros(), link.longest.micros())
}
