# Notes

## Rules that must always hold
1. A site's message counts only with three distinct endorsements from its own servers.
2. With at most one liar in a site, its honest servers take the same steps, so it votes as one.
3. With at most one liar per site, honest servers never commit different requests at one position.
4. A minority of sites commits nothing new. A majority is more than half of all the sites, so an even
   split commits nothing. A request that a majority accepted before a cut isn't new, so it may still
   reach a cut-off site's order.
5. No request is committed twice, and none is made up.
6. While a majority of sites can reach each other, each with three honest servers running, every
   request that can reach them is committed in the end, and its client, if it has one, is answered.
7. With at most one liar per site, a client believes only the answer that the committed order gives
   its request, whatever liars send it.
8. A request that's sent after another was answered sees that one's effect.
9. With at most one liar per site, the service takes each request up at one moment, between its first
   sending and its answer. A hold is granted, or found standing or lapsed, as of that moment. So a hold
   that isn't cancelled stands for at least `--hold` from its first sending, and never for a request
   that's first sent more than `--hold` after it was answered. A booking never lapses.
10. With no liars, a minority of sites never starts a hold's time. That doesn't start before the hold
    could have reached a majority.
11. With no liars or loss, a site works within 5 s of its third server's return, however long that was
    away.

## Other rules
### Holds
- A hold has lapsed for a request that's taken up exactly `--hold` after it was granted. Its holder is
  then like any other client: `cancel` answers `not yours`, and `book` or `hold` gets the appointment
  if it's still free.
- A roll call counts for a hold only if the leader made it after it got the hold, and at most 0.5 s
  ago. The leader counts as present. Requests that it got after the hold wait too.
- A request is never taken up before the one ahead of it in the order, so a hold that one request has
  found lapsed never stands again.
- A liar can hold back its site's clock, and so have a request taken up early, within rule 9.

### Clients
- Generated requests go to each site in turn, starting at time 0. Each is tried at the next site every
  2 s until some honest server has committed it, skipping tries that could only reach servers which
  already have it. Those messages aren't counted, and are never lost.
- Requests that are sent close together may be committed in either order.
- In a file of clients, any spaces or tabs may surround a word, or come before a comment's `#`. TIME
  is written as in the options, and can't be negative. A file with no requests is a run with none.
- A server answers only if the client asked that server, as soon as it has carried the request out.
  It answers again each time that it's asked again.
- A client keeps each site's endorsements until it's answered, so the three may come from different
  tries. An answer to an earlier request counts for nothing.

### Leading
- Site 1 leads at first. A leader sends a heartbeat every 0.5 s. Site 1 campaigns after 1.5 s without
  a leader, and each later site waits 0.3 s longer than the one before.
- The sites also take turns of 5 s, starting with site 1. A site that has had a request waiting for
  10 s campaigns in its turn, even if it hears from a leader. No other site can then take the lead
  until that turn ends.

### The network and its faults
- A message takes 0.1 to 1 ms within a site, and 40 to 60 ms between sites. A fault that comes and goes
  while it's on its way doesn't touch it. A server always knows which server it came from.
- All clocks agree.
- Each certificate is sent over the slow link up to three times, by servers 1, 2 and 3.
- A server hears nothing and does nothing in an outage, and forgets nothing.
- A server that has been stuck on one step for about 2 s ignores other sites until it gets moving, as if
  it were down. Those messages don't count as lost. It still keeps its clients' requests.

### Liars
- Liars share their keys, even across sites.
- A site with a liar and a stopped server counts as lost, so the others have to carry on (rule 6). The
  liar can still delay each request by 10 s and the wait for a healthy site's turn.
- A forger sends a false answer as soon as it's asked, under every liar's key. A staller sends a client
  the answer that it last held back from it.
- An answer that's believed before its request is committed is wrong, even if it's a lucky guess. But
  three liars may just be quicker than any honest server, so if a majority has accepted the request,
  the answer is judged when an honest server commits it. It's wrong if the run gives up first.

### The end of a run, and its report
- A run finishes when every honest server that isn't down for good has committed every request, and
  with `--clients`, each is answered. It doesn't wait for holds to lapse.
- `--patience` counts from the last commit, believed answer or change in a fault, or from the latest
  time that a request is due if that's later. It doesn't grow with the number of sites, so a run may
  give up before a client has worked its way round to a live site.
- The order shows when an honest server first committed each request.
- The counts include the liars' messages and those that are lost.
- A trace shows each true certificate when any server first sends it, and no forged one.
- In a trace, a slot is one batch of requests, and ballot 2/3 is site 3's bid to lead in the second
  round of elections. Once a site has used a turn, ballots name it, and a later turn outranks any
  round.
