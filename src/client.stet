// A client: which site it asks, and when it believes an answer. It knows only what servers tell it.
import ./diary { Reply }
import ./endorsement { Certificate, Endorsement, Tally }
import ./request { Request }
import ./roster { SiteCount, SiteId }

pub type Client {
  pub readonly home: SiteId,
  pub readonly site: SiteId,  // The site to ask. Between requests, it's the one last believed.
  pub readonly open: Request? = none,  // The request that it has sent, until that's answered.
  site_count: SiteCount,
  tallies: Map<SiteId, Tally<Reply>> = Map(),  // What each site has said about that request.
}

pub fn Client.new(home: SiteId, site_count: SiteCount) -> Client {
  Client { home, site: home, site_count }
}

pub fn Client.begin(edit self, request: Request) {
  require @open is none

  @open = request
}

pub fn Client.turn_to_next_site(edit self) { @site = (@site + 1) % @site_count }

// Returns a certificate if it now believes an answer. That may be from a site that it has left.
pub fn Client.hear(edit self, endorsement: Endorsement<Reply>) -> Certificate<Reply>? {
  if @open != endorsement.statement.request { return none }
  site = endorsement.signer.site
  edit tally = @tallies.get_or_insert(site, Tally<Reply>(site))
  tally.add(endorsement)
  certificate = try tally.certificate()

  @site = site
  @open = none
  @tallies.clear()
  certificate
}
