# sitevote

A simulator of a service that survives both a corrupted server and the loss of a whole site.

Each site has four servers. They agree on every step that their site takes, which outvotes one liar,
and three of them endorse each message that the site sends. The sites then run Paxos over slow links,
each as a single voter. The command prints the order of the requests, how far each server got, and
how many local and long-distance messages it took. Given a file of clients, it also books their
appointments, and shows what each was told and how long it waited.

## Running it
Build it with `stet release -o out/sitevote`. This run has a liar in every site, and loses the leading
site after half a second:

    $ out/sitevote --liar 1.1=two-faced --liar 2.3=forger --liar 3.2=staller --outage 1@500ms..
    position  request    sent  committed  accepted by sites
           1       #1  0.000s     0.210s  1 2
           2       #2  0.200s     0.359s  1 2
           3       #3  0.400s     2.537s  2 3
           4       #5  0.800s     2.643s  2 3
           5       #6  1.000s     2.643s  2 3
           6       #4  0.600s     2.760s  2 3

    requests committed by   server 1  server 2  server 3  server 4
    site 1                 two-faced   2, down   2, down   2, down
    site 2                         6         6    forger         6
    site 3                         6   staller         6         6

    messages        sent  lost
    local          2,239     0
    long-distance    127    35
    Honest servers refused 6 bad certificates.

    Finished at 2.808s, with 6 of 6 requests committed. The honest servers agree.

Some others to try:

    out/sitevote --trace --requests 2                      # each certificate, and who endorsed it
    out/sitevote --sites 5 --interval 1s --cut 1,2@1.5s..  # a minority stops, though it has the leader
    out/sitevote --loss 20 --outage 2.4@1s..3s --seed 7    # lost messages, and a server that comes back
    out/sitevote --requests 30 --liar 1.1=two-faced --liar 1.2=two-faced  # one liar too many

`2.4` is the fourth server of site 2. A period is `FROM..UNTIL`, and either end, or the whole of it,
may be left out. `--help` lists every option. The same options always give the same run.

| A liar that is | Does this |
|-|-|
| `silent` | sends nothing |
| `two-faced` | offers its peers different steps, and backs each peer's vote to that peer alone. Half of its answers are false |
| `forger` | sends made-up decisions, under certificates padded with repeated, foreign and stale endorsements, and false answers |
| `staller` | offers empty steps, calls for far-off rounds and replays old messages and answers |
| `erratic` | keeps switching among those and honesty. It's the default, as in `--liar 2.4` |

It exits with 0 if no rule broke, even if faults kept requests from being committed. It exits with 1
if a rule broke, 2 for a bad option or file, and 3 if the output couldn't be written. There's no limit
on a run's size but memory, and running out of that exits with 102. 100,000 requests take under a
minute and about 2 GB. 1,000 sites take about 3 seconds and 1 GB, and both grow with the square of the
sites.

## Clients
`--clients FILE` replaces the generated requests, so it can't go with `--requests` or `--interval`.
Each line is `TIME NAME HOME ACTION APPOINTMENT`. Names and appointments use a to z, digits and
hyphens, and HOME is a site, the same on all of a client's lines. Blank lines and those that start with
`#` are skipped.

    $ cat day.txt
    0s cy 3 book mon-9
    3s cy 3 book tue-9
    4s cy 3 cancel mon-9
    12s bob 2 book tue-9
    12s bob 2 who mon-9
    13s ann 1 book mon-9
    $ out/sitevote --clients day.txt --cut 3@2s..
    …
    request  client  action  appointment  answer          sent  answered  endorsed by
         #1  cy      book    mon-9        booked        0.000s    0.336s  3.2 3.3 3.4
         #2  cy      book    tue-9        no answer     3.000s
         #3  cy      cancel  mon-9        not sent
         #4  bob     book    tue-9        booked       12.000s   12.182s  2.2 2.3 2.4
         #5  bob     who     mon-9        held by cy   12.182s   12.378s  2.2 2.3 2.4
         #6  ann     book    mon-9        taken by cy  13.000s   13.101s  1.1 1.2 1.3
    The median wait was 0.182s, and the longest was 0.336s.
    …

| Action | Answer | Or else |
|-|-|-|
| `book` | `booked`, if it was free or the client had it on hold | `taken by NAME`, even to the client that booked it |
| `hold` | `on hold`, if it was free | `taken by NAME`, even to its holder, and nothing is extended |
| `cancel` | `cancelled`, if the client had booked it or had it on hold | `not yours` |
| `who` | `free` | `held by NAME` |

A hold that isn't booked or cancelled lapses after `--hold TIME`, which is 10s by default, has to be
more than 0s, and needs `--clients`. Nobody is told, and a lapse takes no position in the order. A hold
is granted, or found standing or lapsed, as of when the service takes the request up. That's when the
leading site proposes it, and the sites agree on that time along with the order.

A client sends its lines in order, each at its TIME, or when the one before is answered if that's
later. It believes an answer only with three distinct endorsements from one site. It asks the site that
it last believed, at first its home, and the next site after each 2 s without an answer. Its messages
travel as if it were at its home, so they can be lost or cut off, but an outage never stops it.

A request with `no answer` may still have been committed. A wait counts from the first sending, and of
two medians the report gives the lower. `--answers` prints only a line for each request, such as
`#1 cy book mon-9: booked`, and any broken rule goes to standard error. It can't go with `--trace`.

Idle time is simulated too, since the leader keeps sending heartbeats. With three sites, each hour up to
the latest TIME costs about half a second and 35 MB.

## How it's put together
| | The rules that keep it safe | When to use them |
|-|-|-|
| Within a site | src/endorser.stet | src/agreement.stet |
| Among sites | src/paxos.stet | src/voter.stet |

src/site.stet feeds each agreed step to the site's voter, src/replica.stet endorses what comes of it,
and src/server.stet joins the two layers. src/clerk.stet carries out the committed requests in a
src/diary.stet and endorses the answers, and src/client.stet decides whether to believe them.
src/simulation.stet runs the servers, the clients, the network and the liars. src/safety.stet states
the rules of a whole run, and is only there to be proved.

## What's proved
These hold of the honest servers at every moment of a run, for any number of sites with at most one
liar in each, whatever the liars send and whatever is lost, repeated or reordered:
- Honest servers never commit different requests at one position.
- No honest server commits a request twice.
- Whatever an honest server commits, honest servers in a majority of the sites have accepted.
- A site's honest servers never decide on different steps.
- A site votes as one. If a dispatch has its site's certificate, each honest server there endorses
  that same dispatch when it takes that step, and no other for that step and destination.
- A client believes an answer only once an honest server has committed its request, and only the
  answer that the committed order gives it.
- If no honest server had committed a request when another was answered, it comes after that one in
  the order. So a request that's sent after another was answered sees that one's effect.
- Honest servers agree on when each request was taken up, and that lies between its first sending and
  its answer.
- Unless its client cancels it, a booking stands for ever. A hold stands for any later request that's
  answered less than `--hold` after the hold was first sent.
- A request that's first sent more than `--hold` after a hold was answered finds the appointment free,
  unless it has been booked or held anew.

They rest on two conditions (`Run.is_unforged`, and for answers `Run.has_certified`). One is that each
honest server has a key of its own site, and knows how many sites there are and how long a hold stands,
which is proved of the simulator. The other is taken as given: endorsements can't be forged, so one
from an honest server exists only after that server has made it. The compiler backs that up, by
checking that only the simulator hands out keys, and that honest code endorses only in the four methods
that keep a record of it. The rules about time also take it as given that no honest server's clock is
fast, and that a request says truly when it was first sent (`Run.is_at`).

These hold however many liars there are:
- A site's voter hears another site's message only from a certificate with three distinct
  endorsements of that message from the sender's own servers. No other dispatch enters a server's
  inbox, even if a peer relays it.
- An honest server takes only the steps that three of its site's servers confirmed, in order, and
  never takes back a vote or a commit.
- A leader takes up a reported lock only if three of its site's servers prepared it, and a server
  takes no lock in a round that it has given up on.
- A voter's clock never goes back.
- A client believes only three distinct endorsements from one site's servers, all of one answer to the
  request that it's waiting on.
- An honest server endorses only the answer that its own order gives a request, by the table above.
  Nobody loses an appointment there except by cancelling it, or by a hold's lapsing.
- The network delivers nothing to a server that's down, or across a cut that stands when the message
  leaves or arrives, even to or from a client.

The proofs are about calls that return, so they don't rule out a panic or running out of memory. They
end at each server's own order of requests and at the certificate that a client takes, and don't cover
the code that collects and prints those.

## What's only tested
- That anything is committed at all, and each request in the end. Servers that did nothing would keep
  every rule above. The tests include a liar that controls what its site hears and says, as it can
  when another of that site's servers is down. None of the command's own liars does that.
- That a client which can reach a working majority is answered in the end, and that a request which is
  sent again is answered again. A client that believed nothing would keep every rule above.
- That a hold's time runs from when the service gets to it, and not from when it was sent. A service
  that timed each request from its first sending would keep every rule above.
- That a minority which is cut off commits no request that was sent afterward.
- That a server which is down does nothing, and misses its clients' requests.
- The rest of the simulator: reading the file and the options, when and where its clients send, its
  liars, its timing, its counts and the report.

That no request is made up, changed or committed before it's sent rests on the compiler's check that
only the simulator can issue one.

Every run also checks, as it goes, that a site's honest servers take the same steps, that all honest
servers commit the same request at each position, that no request is committed twice, that a majority
of sites really accepted each commit, that no commit has a time that's still to come, and that each
answer a client believes is the one that the order gives. That's what notices the harm that two or more
liars in one site can do.
