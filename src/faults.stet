// The faults that a run can have, and how they're written on the command line.
import time
import ./roster { Seat, ServerId, SiteId }

// It includes `from` but not `until`, and with no `until` it never ends.
pub data Period { from: Duration = 0s, until: Duration? = none }

pub fn Period.has(self, now: Duration) -> Bool {
  @from <= now and (@until is none or (@until is some(end) and now < end))
}

pub fn Period.last_change(self) -> Duration { @until else @from }

// One server, or with no seat a whole site, neither hears nor does anything. It keeps its state.
pub data Outage { site: SiteId, seat: Seat? = none, period: Period = Period {} }

pub fn Outage.is_down(self, server: ServerId, now: Duration) -> Bool {
  server.site == @site and (@seat is none or @seat == server.seat) and @period.has(now)
}

// These sites keep running, and can reach each other, but not the rest.
pub data Cut { sites: List<SiteId>, period: Period = Period {} }

pub fn Cut.separates(self, one: SiteId, other: SiteId, now: Duration) -> Bool {
  @period.has(now) and @sites.has(one) != @sites.has(other)
}

// How a liar behaves. liar.stet has the details.
pub table Strategy | word: Str {
  silent           | "silent"
  two_faced        | "two-faced"
  forger           | "forger"
  staller          | "staller"
  erratic          | "erratic"
}

pub data Corruption { server: ServerId, strategy: Strategy }

pub Outage is Shown, FromText {
  misfit = "has to be a site or a server, and perhaps a period, such as 2, 2.4@1s.. or 2@1s..5s"

  fn text(self) -> Text {
    who = if @seat is some(seat) { "{ServerId { site: @site, seat }}" } else { "{@site + 1}" }
    "{who}@{period_text(@period)}"
  }

  fn read(text: Str) -> Outage? {
    (who, when) = text.cut('@')
    period = try read_period(when)
    if read_server(who) is some(server) {
      return Outage { site: server.site, seat: server.seat, period }
    }

    Outage { site: try read_ordinal(who), period }
  }
}

pub Cut is Shown, FromText {
  misfit = "has to be a list of sites, and perhaps a period, such as 3 or 1,2@1s..5s"

  fn text(self) -> Text {
    "{@sites.map(site => "{site + 1}").join(",")}@{period_text(@period)}"
  }

  fn read(text: Str) -> Cut? {
    (who, when) = text.cut('@')
    var sites = List<SiteId>()
    for site in who.split(',') { sites.push(try read_ordinal(site)) }
    Cut { sites, period: try read_period(when) }
  }
}

pub Corruption is Shown, FromText {
  misfit = "has to be a server, and perhaps silent, two-faced, forger, staller or erratic, such as 2.4=silent"

  fn text(self) -> Text { "{@server}={@strategy.word}" }

  fn read(text: Str) -> Corruption? {
    (who, how) = text.cut('=')
    word = how else Strategy.erratic.word
    Corruption {
      server: try read_server(who),
      strategy: try Strategy.all.first_where(each => each.word == word),
    }
  }
}

// Reads a number that counts from 1, and returns one that counts from 0.
pub fn read_ordinal(text: Str) -> Size? { Size.of(try text.parse_digits(10) - 1) }

fn read_server(text: Str) -> ServerId? {
  (site, seat) = text.cut('.')
  ServerId { site: try read_ordinal(site), seat: try Seat.of(try read_ordinal(try seat)) }
}

// Reads FROM..UNTIL, where either end may be left out. With no text, the period is the whole run.
fn read_period(text: Str?) -> Period? {
  (start, rest) = (text else "..").cut_text("..")
  end = try rest
  from = if start.is_empty() { 0s } else { try time.parse_duration(start) }
  if from < 0s { return none }
  if end.is_empty() { return Period { from } }

  until = try time.parse_duration(end)
  if until > from { Period { from, until } } else { none }
}

fn period_text(period: Period) -> Text {
  if period.until is some(until) { "{period.from}..{until}" } else { "{period.from}.." }
}
