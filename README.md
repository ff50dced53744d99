# sitevote

A simulator of a service that survives both a corrupted server and the loss of a whole site.

Each site has four servers. They agree on every step that their site takes, which outvotes one liar,
and three of them endorse each message that the site sends. The sites then run Paxos over slow links,
each as a single voter. The command prints the order of the requests, how far each server got, and
how many local and long-distance messages it took.

## Running it
Build it with `stet release -o out/sitevote`. This run has a liar in every site, and loses the leading
site after half a second:

    $ out/sitevote --liar 1.1=two-faced --liar 2.3=forger --liar 3.2=staller --outage 1@500ms..
    position  request    sent  committed  accepted by sites
           1       #1  0.000s     0.210s  1 2
           2       #2  0.200s     0.359s  1 2
           3       #3  0.400s     2.537s  2 3
           4       #5  0.800s     2.643s  2 3
           5       #6  1.000s     2.643s  2 3
           6       #4  0.600s     2.760s  2 3

    requests committed by   server 1  server 2  server 3  server 4
    site 1                 two-faced   2, down   2, down   2, down
    site 2                         6         6    forger         6
    site 3                         6   staller         6         6

    messages        sent  lost
    local          2,239     0
    long-distance    127    35
    Honest servers refused 6 bad certificates.

    Finished at 2.808s, with 6 of 6 requests committed. The honest servers agree.

Some others to try:

    out/sitevote --trace --requests 2                      # each certificate, and who endorsed it
    out/sitevote --sites 5 --interval 1s --cut 1,2@1.5s..  # a minority stops, though it has the leader
    out/sitevote --loss 20 --outage 2.4@1s..3s --seed 7    # lost messages, and a server that comes back
    out/sitevote --requests 30 --liar 1.1=two-faced --liar 1.2=two-faced  # one liar too many

`2.4` is the fourth server of site 2. A period is `FROM..UNTIL`, and either end, or the whole of it,
may be left out. `--help` lists every option. The same options always give the same run.

| A liar that is | Does this |
|-|-|
| `silent` | sends nothing |
| `two-faced` | offers its peers different steps, and backs each peer's vote to that peer alone |
| `forger` | sends made-up decisions, under certificates padded with repeated, foreign and stale endorsements |
| `staller` | offers empty steps, calls for far-off rounds and replays old messages |
| `erratic` | keeps switching among those and honesty. It's the default, as in `--liar 2.4` |

It exits with 0 if no rule broke, even if faults kept requests from being committed. It exits with 1
if a rule broke, 2 for a bad option, and 3 if the output couldn't be written. There's no limit on a
run's size but memory, and running out of that exits with 102. 100,000 requests take under a minute
and 2 GB. 1,000 sites take about 3 seconds and 1 GB, and both grow with the square of the sites.

## How it's put together
| | The rules that keep it safe | When to use them |
|-|-|-|
| Within a site | src/endorser.stet | src/agreement.stet |
| Among sites | src/paxos.stet | src/voter.stet |

src/site.stet feeds each agreed step to the site's voter, src/replica.stet endorses what comes of it,
and src/server.stet joins the two layers. src/simulation.stet supplies the clients, the network and
the liars. src/safety.stet states the rules of a whole run, and is only there to be proved.

## What's proved
These hold of the honest servers at every moment of a run, for any number of sites with at most one
liar in each, whatever the liars send and whatever is lost, repeated or reordered:
- Honest servers never commit different requests at one position.
- No honest server commits a request twice.
- Whatever an honest server commits, honest servers in a majority of the sites have accepted.
- A site's honest servers never decide on different steps.
- A site votes as one. If a dispatch has its site's certificate, each honest server there endorses
  that same dispatch when it takes that step, and no other for that step and destination.

They rest on two conditions (`Run.is_unforged`). One is that each honest server has a key of its own
site and knows how many sites there are, which is proved of the simulator. The other is taken as given:
endorsements can't be forged, so one from an honest server exists only after that server has made it.
The compiler backs that up, by checking that only the simulator hands out keys, and that honest code
endorses only in the three methods that keep a record of it.

These hold however many liars there are:
- A site's voter hears another site's message only from a certificate with three distinct
  endorsements of that message from the sender's own servers. No other dispatch enters a server's
  inbox, even if a peer relays it.
- An honest server takes only the steps that three of its site's servers confirmed, in order, and
  never takes back a vote or a commit.
- A leader takes up a reported lock only if three of its site's servers prepared it, and a server
  takes no lock in a round that it has given up on.
- A voter's clock never goes back.
- The network delivers nothing to a server that's down, or across a cut that stands when the message
  leaves or arrives.

The proofs are about calls that return, so they don't rule out a panic or running out of memory. They
end at each server's own order of requests, and don't cover the code that collects and prints it.

## What's only tested
- That anything is committed at all, and each request in the end. Servers that did nothing would keep
  every rule above. The tests include a liar that controls what its site hears and says, as it can
  when another of that site's servers is down. None of the command's own liars does that.
- That a minority which is cut off commits no request that was sent afterward.
- That a server which is down does nothing, and misses its clients' requests.
- The rest of the simulator: its clients, its liars, its timing, its counts and the report.

That no request is made up rests on the compiler's check that only the simulator can issue one.

Every run also checks, as it goes, that a site's honest servers take the same steps, that all honest
servers commit the same request at each position, that no request is committed twice, and that a
majority of sites really accepted each commit. That's what notices the harm that two or more liars in
one site can do.
