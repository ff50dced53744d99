# Notes

## Open questions about the spec
- **Does "commits nothing new" let a minority learn of old decisions?** We say yes. A request that a
  majority accepted before a cut may still reach a cut-off site's order, since it isn't new.
- **Does a server forget anything in an outage?** We say no: it hears nothing and does nothing, and
  comes back as it was, as if it kept its state on disk. One that forgot would count as a liar.
- **What about two liars in one site?** The spec promises nothing. The simulator runs it anyway, and
  reports any safety rule that breaks.
- **What about a liar and a stopped server in one site?** We count that site as lost, so the others
  have to carry on (rule 6). The liar can still delay each request by 10 s and the wait for a healthy
  site's turn. A shorter wait would unseat more leaders that are only slow.
- **Should `--patience` grow with the number of sites?** It doesn't. With the first 16 of 35 sites
  down, a client needs 32 s to reach a live site, so a run of one request gives up first.

## Rules that must always hold
1. A site's message counts only with three distinct endorsements from its own servers.
2. With at most one liar in a site, its honest servers take the same steps, so it votes as one.
3. With at most one liar per site, honest servers never commit different requests at one position.
4. A minority of sites commits nothing new.
5. No request is committed twice, and none is made up.
6. Every request is committed in the end, while a majority of sites can reach each other and each
   of those has three honest servers running.

## Other rules
- A message takes 0.1 to 1 ms within a site, and 40 to 60 ms between sites. All clocks agree.
- A message is lost if a cut stands in its way when it leaves or when it arrives, or if its server is
  down when it arrives. A fault that comes and goes in between doesn't touch it.
- A server always knows which server a message came from.
- The counts are of messages from one server to another, including the liars' and those that are
  lost. A client's messages aren't counted, and are never lost or cut off.
- Each certificate is sent over the slow link up to three times, by servers 1, 2 and 3.
- Clients send their requests to each site in turn, starting at time 0. A client tries the next site
  every 2 s until some honest server has committed its request.
- The order shows when an honest server first committed each request.
- Requests that are sent close together may be committed in either order.
- Site 1 leads at first. A leader sends a heartbeat every 0.5 s. Site 1 campaigns after 1.5 s without
  a leader, and each later site waits 0.3 s longer than the one before.
- The sites also take turns of 5 s, starting with site 1. A site that has had a request waiting for
  10 s campaigns in its turn, even if it hears from a leader. No other site can then take the lead
  until that turn ends.
- A majority is more than half of all the sites, so an even split commits nothing.
- Liars share their keys, even across sites.
- A run finishes when every honest server that isn't down for good has committed every request. It
  gives up once `--patience` has passed since the last commit, new request or change in a fault, and
  it stops at once if a rule breaks.
- A trace shows each true certificate when any server first sends it, and no forged one.
- In a trace, a slot is one batch of requests, and ballot 2/3 is site 3's bid to lead in the second
  round of elections. Once a site has used a turn, ballots name it, and a later turn outranks any
  round.
