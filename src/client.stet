// A client: which site it asks, and when it believes an answer. It knows only what servers tell it.
import ./diary { Reply }
import ./endorsement { Certificate, Endorsement }
import ./request { Request }
import ./roster { ServerId, SiteCount, SiteId, seats }

pub type Client {
  pub readonly home: SiteId,
  pub readonly site: SiteId,  // The site to ask. Between requests, it's the one last believed.
  pub readonly open: Request? = none,  // The request that it has sent, until that's answered.
  site_count: SiteCount,
  heard: Map<ServerId, Endorsement<Reply>> = Map(),  // Each server's latest answer to that request.
}

pub fn Client.new(home: SiteId, site_count: SiteCount) -> Client {
  Client { home, site: home, site_count }
}

pub fn Client.begin(edit self, request: Request) {
  require @open is none

  @open = request
}

pub fn Client.turn_to_next_site(edit self) { @site = (@site + 1) % @site_count }

// Returns a certificate if it now believes an answer. That may be from a site that it has left.
pub fn Client.hear(edit self, endorsement: Endorsement<Reply>) -> Certificate<Reply>? {
  // It believes only three distinct endorsements, of one answer to its request, from one site.
  claim if result is some(certificate) {
    certificate.speaks_for(@site) and old @open == certificate.statement.request and @open is none
  }

  reply = endorsement.statement
  if @open != reply.request { return none }
  @heard[endorsement.signer] = endorsement

  site = endorsement.signer.site
  said = seats[..].filter_map(seat => @heard.get(ServerId { site, seat }))
  certificate = Certificate {
    statement: reply,
    endorsements: said.filter(each => each.statement == reply),
  }

  if not certificate.is_from(site) { return none }

  @site = site
  @open = none
  @heard.clear()
  certificate
}
