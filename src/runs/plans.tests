// Plans for the tests of whole runs, written by hand or generated.
import random
import /src/faults { Corruption, Cut, Outage, Period, Strategy }
import /src/plan { Plan, Series, Workload }
import /src/roster { Seat, ServerId, SiteCount, SiteId }
import /src/script

pub fn generated(count: Size = 6, interval: Duration = 200ms) -> Workload {
  :generated(Series { count, interval })
}

pub fn scripted(text: Str, plan: Plan = Plan {}) -> Plan {
  Plan { ..plan, workload: :scripted(script.parse(text, plan.sites)) }
}

pub fn liar(site: SiteId, seat: Seat, strategy: Strategy) -> Corruption {
  Corruption { server: ServerId { site, seat }, strategy }
}

// The generated runs have up to five sites, and their faults begin in the first six seconds.
pub type SiteIndex = Int where 0 <= it < 5
pub type Millis = Int where 0 <= it <= 6000

pub type PassingFault =
  | corrupt(SiteIndex, Seat, Strategy)
  | stop(SiteIndex, Seat?, from: Millis, length: Millis)
  | separate(SiteIndex, SiteIndex, from: Millis, length: Millis)

fn passing_period(from: Millis, length: Millis) -> Period {
  Period { from: 1ms * from, until: 1ms * (from + length + 1) }
}

// A plan with at most one liar in each site, whose outages and cuts all end.
pub fn with_passing_faults(sites: SiteCount, faults: [PassingFault], seed: Int) -> Plan {
  var rng = random.new(seed)
  var plan = Plan {
    sites,
    workload: generated(12, 1ms * rng.below(500)),
    loss: 10 * rng.below(3),
    patience: 5m,
    seed,
  }

  for fault in faults {
    match fault {
      :corrupt(site, seat, strategy) => if not plan.liars.any(
        each => each.server.site == site % sites
      ) {
        plan = Plan { ..plan, liars: plan.liars + [liar(site % sites, seat, strategy)] }
      }
      :stop(site, seat, from, length) => plan = Plan {
        ..plan,
        outages: plan.outages
          + [Outage { site: site % sites, seat, period: passing_period(from, length) }],
      }
      :separate(one, other, from, length) => plan = Plan {
        ..plan,
        cuts: plan.cuts
          + [Cut { sites: [one % sites, other % sites], period: passing_period(from, length) }],
      }
    }
  }

  plan
}

// Each of these lasts for good, and an outage or a cut begins at 1s. A site may have many liars.
pub type LastingFault =
  | stop(SiteIndex, Seat?)
  | silence(SiteIndex, Seat)
  | separate(SiteIndex, SiteIndex)

pub fn with_lasting_faults(sites: SiteCount, faults: [LastingFault]) -> Plan {
  period = Period { from: 1s }
  var liars = Set<ServerId>(), outages = List<Outage>(), cuts = List<Cut>()
  for fault in faults {
    match fault {
      :stop(site, seat) => outages.push(Outage { site: site % sites, seat, period })
      :silence(site, seat) => liars.add(ServerId { site: site % sites, seat })
      :separate(one, other) => cuts.push(Cut { sites: [one % sites, other % sites], period })
    }
  }

  Plan { sites, liars: liars.map(server => liar(server.site, server.seat, :silent)), outages, cuts }
}

// The first `size` servers of a site are liars.
pub data Gang { site: SiteIndex, size: GangSize, strategy: Strategy }
pub type GangSize = Int where 0 <= it <= 4

pub fn Gang.liars(self, sites: SiteCount) -> List<Corruption> {
  List.filled_by(@size, seat => liar(@site % sites, seat, @strategy))
}
