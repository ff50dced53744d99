// How much work a run takes when servers or sites are lost. Scripts in test/ time longer runs.
import /src/faults { Cut, Outage, Period, Strategy }
import /src/plan { Plan }
import /src/roster { Seat }
import /src/simulation { work_until }
import ./plans { Millis, PassingFault, SiteIndex, generated, liar, with_passing_faults }

type Withholder = Strategy where it is :silent | :staller
type SeatStep = Int where 1 <= it <= 3

test "a site with two working servers costs about what losing it does" (
  site: SiteIndex,
  down: Seat,
  gap: SeatStep,
  withholder: Withholder?,  // The other server that doesn't work is such a liar, or else is down.
  from: Millis,
  comes_back: Bool,
) {
  set_time_limit(120s)
  period = Period { from: 1ms * from, until: if comes_back { 100s } else { none } }
  whole = Plan { workload: generated(50, 2s), outages: [Outage { site: site % 3, period }] }
  stop = Outage { site: site % 3, seat: down, period }
  other = (down + gap) % 4
  plan = if withholder is some(lie) {
    Plan { ..whole, outages: [stop], liars: [liar(site % 3, other, lie)] }
  } else {
    Plan { ..whole, outages: [stop, Outage { ..stop, seat: other }] }
  }

  expect work_until(plan, [105s])[0] <= 3 * work_until(whole, [105s])[0]
}

test "with no majority, a run costs no more as its waiting requests pile up" (
  last_site: SiteIndex,
  is_cut: Bool,
  from: Millis,
  faults: List<PassingFault>,
  seed: Int,
) {
  set_time_limit(120s)
  base = with_passing_faults(max(last_site + 1, 2), faults, seed)
  period = Period { from: 1ms * from }
  half = List.filled_by((base.sites + 1) / 2, site => Size(site))
  plan = if is_cut {
    Plan { ..base, cuts: base.cuts + half.map(site => Cut { sites: [site], period }) }
  } else {
    Plan { ..base, outages: base.outages + half.map(site => Outage { site, period }) }
  }

  work = work_until(Plan { ..plan, workload: generated(1000, 200ms) }, [40s, 70s, 100s, 130s])
  expect 2 * work[3] <= 3 * work[1]
}
