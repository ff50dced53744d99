// Unforgeable endorsements, and the certificates that are made of them.
//
// An Endorsement stands in for a signature. Its fields can only be set here, so the one way to get
// one is from its signer's Key. Anyone can copy it, and anyone can put together a Certificate, so a
// certificate means nothing until `is_from` has passed it.
import ./roster { Seat, ServerId, SiteId, quorum, seats }

pub type Key { pub readonly owner: ServerId }

pub fn Key.issue(owner: ServerId) -> Key { Key { owner } }

pub type Endorsement<T> { pub readonly signer: ServerId, pub readonly statement: T }

pub fn Key.endorse<T>(self, take statement: T) -> Endorsement<T> {
  Endorsement { signer: @owner, statement }
}

pub data Certificate<T> { statement: T, endorsements: List<Endorsement<T>> }

// True if the certificate holds this server's endorsement of the certificate's own statement.
pub spec fn Certificate.is_backed_by<T: Equal>(self, site: SiteId, seat: Int) -> Bool {
  any each in @endorsements {
    each.signer.site == site and each.signer.seat == seat and each.statement == @statement
  }
}

// The spec's rule: three distinct endorsements from the site's own servers.
pub spec fn Certificate.speaks_for<T: Equal>(self, site: SiteId) -> Bool {
  any a in 0..4 {
    any b in 0..a {
      any c in 0..b {
        @is_backed_by(site, a) and @is_backed_by(site, b) and @is_backed_by(site, c)
      }
    }
  }
}

pub fn Certificate.is_from<T: Equal>(self, site: SiteId) -> Bool {
  claim result == @speaks_for(site)

  seats.count(seat => @has_endorsement(site, seat)) >= quorum
}

fn Certificate.has_endorsement<T: Equal>(self, site: SiteId, seat: Seat) -> Bool {
  claim result == @is_backed_by(site, seat)

  signer = ServerId { site, seat }
  @endorsements.any(each => each.signer == signer and each.statement == @statement)
}

// The latest endorsement from each server of one site. A liar can only overwrite its own.
pub type Tally<T> { site: SiteId, by_seat: [Endorsement<T>?; 4] = [none, none, none, none] }

pub fn Tally.new<T>(site: SiteId) -> Tally<T> { Tally { site } }

pub fn Tally.add<T>(edit self, take endorsement: Endorsement<T>) {
  signer = endorsement.signer
  if signer.site == @site { @by_seat[signer.seat] = endorsement }
}

// Returns a certificate, if three servers have endorsed the same statement.
pub fn Tally.certificate<T: Equal + Copy>(self) -> Certificate<T>? {
  for slot in @by_seat {
    some(candidate) = slot else continue
    if @by_seat.count(each => each is some(held) and held.statement == candidate.statement)
        < quorum {
      continue
    }

    endorsements =
      @by_seat.filter_map(each => each).filter(each => each.statement == candidate.statement)
    return Certificate { statement: candidate.statement, endorsements: copy endorsements[..quorum] }
  }

  none
}
