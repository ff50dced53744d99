# Notes

## Open questions about the spec
- **Should a run with no hold and no fault point to `--patience` when it gives up?** It can give up, as
  with `--patience 50ms`, and the line would be true of it. But the ticket that added the line also says
  that such runs print what they did before, so we leave it out. To print it, remove `Plan.is_plain`.

## Rules that must always hold
1. A site's message counts only with three distinct endorsements from its own servers.
2. With at most one liar in a site, its honest servers take the same steps, so it votes as one.
3. With at most one liar per site, honest servers never commit different requests at one position.
4. A minority of sites commits nothing new.
5. No request is committed twice, and none is made up.
6. Every request is committed in the end, while a majority of sites can reach each other and each
   of those has three honest servers running.
7. With at most one liar per site, a client believes only the answer that the committed order gives
   its request, whatever liars send it.
8. A request that's sent after another was answered sees that one's effect.
9. A client is answered in the end if it can reach a majority of sites that can reach each other,
   each with three honest servers running.
10. With at most one liar per site, the service takes each request up at one moment, which lies between
    its first sending and its answer. A hold is granted, or found standing or lapsed, as of that moment.
11. So a hold that isn't cancelled stands for at least `--hold` from when it was first sent. A booking
    never lapses.
12. And a request that's first sent more than `--hold` after a hold was answered never finds that hold
    standing.
13. With no liars, a minority of sites never starts a hold's time. That doesn't start before the hold
    could have reached a majority.
14. With no liars or loss, a site works within 5 s of its third server's return, however long that was
    away.

## Other rules
- An answer that's believed before its request is committed is wrong, even if it's a lucky guess. But
  three liars may just be quicker than any honest server, so if a majority has accepted the request,
  the answer is judged when an honest server commits it. It's wrong if the run gives up first.
- A hold has lapsed for a request that's taken up exactly `--hold` after it was granted.
- A leader proposes a hold only once a majority of sites, itself included, has answered a roll call that
  it made after it got the hold, and at most 0.5 s ago. Requests that it got after the hold wait too.
- A request is never taken up before the one ahead of it in the order, so a hold that one request has
  found lapsed never stands again.
- A liar can hold back its site's clock, and so have a request taken up early, but never before it was
  first sent. A client tells the truth about when that was.
- Once a hold has lapsed, its holder is like any other client: `cancel` answers `not yours`, and `book`
  or `hold` gets the appointment if it's still free.
- A run doesn't wait for its holds to lapse.
- A request that a majority accepted before a cut may still reach a cut-off site's order, since it
  isn't new.
- A server forgets nothing in an outage. It hears nothing and does nothing, and comes back as it was.
- A server that has been stuck on one step for about 2 s ignores other sites until it gets moving, as if
  it were down. Those messages don't count as lost. It still keeps its clients' requests.
- Two or more liars in one site are allowed, and the run reports any safety rule that breaks.
- A site with a liar and a stopped server counts as lost, so the others have to carry on (rule 6). The
  liar can still delay each request by 10 s and the wait for a healthy site's turn.
- `--patience` doesn't grow with the number of sites, so a run may give up before a client has worked
  its way round to a live site.
- A message takes 0.1 to 1 ms within a site, and 40 to 60 ms between sites. All clocks agree.
- A message is lost if a cut stands in its way when it leaves or when it arrives, or if its server is
  down when it arrives. A fault that comes and goes in between doesn't touch it.
- A server always knows which server a message came from.
- The counts include the liars' messages and those that are lost. Without `--clients`, a client's
  messages aren't counted, and are never lost or cut off.
- Each certificate is sent over the slow link up to three times, by servers 1, 2 and 3.
- Without `--clients`, requests go to each site in turn, starting at time 0. A client tries the next
  site every 2 s until some honest server has committed its request. It skips tries that could only
  reach servers which already have it.
- In a file of clients, any spaces or tabs may surround a word, or come before a comment's `#`. TIME
  is written as in the options, and can't be negative. A file with no requests is a run with none.
- A server answers only if the client asked that server, as soon as it has carried the request out.
  It answers again each time that it's asked again.
- A client keeps each site's endorsements until it's answered, so the three may come from different
  tries. An answer to an earlier request counts for nothing.
- A forger sends a false answer as soon as it's asked, under every liar's key. A two-faced server
  falsifies half of its answers. A staller sends a client the answer that it last held back from it.
- The order shows when an honest server first committed each request.
- Requests that are sent close together may be committed in either order.
- Site 1 leads at first. A leader sends a heartbeat every 0.5 s. Site 1 campaigns after 1.5 s without
  a leader, and each later site waits 0.3 s longer than the one before.
- The sites also take turns of 5 s, starting with site 1. A site that has had a request waiting for
  10 s campaigns in its turn, even if it hears from a leader. No other site can then take the lead
  until that turn ends.
- A majority is more than half of all the sites, so an even split commits nothing.
- Liars share their keys, even across sites.
- A run finishes when every honest server that isn't down for good has committed every request, and
  with `--clients`, each is answered. It gives up once `--patience` has passed since the last commit,
  believed answer or change in a fault, and the latest time that a request is due. It stops at once if
  a rule breaks.
- A trace shows each true certificate when any server first sends it, and no forged one.
- In a trace, a slot is one batch of requests, and ballot 2/3 is site 3's bid to lead in the second
  round of elections. Once a site has used a turn, ballots name it, and a later turn outranks any
  round.
