# sitevote

sitevote simulates a public service that has to survive both a corrupted server and the loss of a whole
site. You choose which servers lie and what goes down, and it shows whether the service still put its
requests in one order, how long that took and how many messages it needed. It can also book
appointments for a file of clients, and show what each of them was told.

Each site has four servers. They agree on every step that their site takes, which outvotes one liar,
and three of them endorse each message that the site sends. The sites then run a majority protocol,
Paxos, over slow links, each as a single voter.

## Running it
Build it with `stet build -o out/sitevote`. To check its proofs and tests as well, which takes a few
minutes, use `stet release -o out/sitevote`.

This run sends six requests to three sites. It has a liar in every site, and loses the leading site
after half a second. In its options, `2.3` means the third server of site 2.

    $ out/sitevote --liar 1.1=two-faced --liar 2.3=forger --liar 3.2=staller --outage 1@500ms..
    position  request    sent  committed  accepted by sites
           1       #1  0.000s     0.210s  1 2
           2       #2  0.200s     0.359s  1 2
           3       #3  0.400s     2.537s  2 3
           4       #5  0.800s     2.643s  2 3
           5       #6  1.000s     2.643s  2 3
           6       #4  0.600s     2.760s  2 3

    requests committed by   server 1  server 2  server 3  server 4
    site 1                 two-faced   2, down   2, down   2, down
    site 2                         6         6    forger         6
    site 3                         6   staller         6         6

    messages        sent  lost
    local          2,239     0
    long-distance    127    35
    Honest servers refused 6 bad certificates.

    Finished at 2.808s, with 6 of 6 requests committed. The honest servers agree.

The first table is the order that the sites agreed on. The second shows how many requests each server
committed, and the third counts the messages within sites and between them. The last line is the
verdict. The same options always give the same run, and `--help` lists them all.

Here are some other runs to try:

    out/sitevote --trace --requests 2                      # each certificate, and who endorsed it
    out/sitevote --sites 5 --interval 1s --cut 1,2@1.5s..  # a minority stops, though it has the leader
    out/sitevote --loss 20 --outage 2.4@1s..3s --seed 7    # lost messages, and a server that comes back
    out/sitevote --requests 30 --liar 1.1=two-faced --liar 1.2=two-faced  # one liar too many

## Booking appointments
`--clients FILE` takes the requests from a file, in place of the generated ones. Each line of the file
is `TIME NAME HOME ACTION APPOINTMENT`, where HOME is the client's site. In this run, site 3 is cut off
after two seconds, along with its client cy.

    $ cat > day.txt <<EOF
    0s cy 3 book mon-9
    3s cy 3 book tue-9
    4s cy 3 cancel mon-9
    12s bob 2 book tue-9
    12s bob 2 who mon-9
    13s ann 1 book mon-9
    EOF
    $ out/sitevote --clients day.txt --cut 3@2s..
    position  request     sent  committed  accepted by sites
           1       #1   0.000s     0.282s  1 3
           2       #4  12.000s    12.138s  1 2
           3       #5  12.182s    12.335s  1 2
           4       #6  13.000s    13.100s  1 2

    request  client  action  appointment  answer          sent  answered  endorsed by
         #1  cy      book    mon-9        booked        0.000s    0.336s  3.2 3.3 3.4
         #2  cy      book    tue-9        no answer     3.000s
         #3  cy      cancel  mon-9        not sent
         #4  bob     book    tue-9        booked       12.000s   12.182s  2.2 2.3 2.4
         #5  bob     who     mon-9        held by cy   12.182s   12.378s  2.2 2.3 2.4
         #6  ann     book    mon-9        taken by cy  13.000s   13.101s  1.1 1.2 1.3
    The median wait was 0.182s, and the longest was 0.336s.

    requests committed by  server 1  server 2  server 3  server 4
    site 1                        4         4         4         4
    site 2                        4         4         4         4
    site 3                        1         1         1         1

    messages        sent  lost
    local          7,611     0
    long-distance    741   396
    client           116    56

    Gave up at 43.146s, with 4 of 6 requests committed, and 4 answered. No honest servers disagree.

| Action | Answer | Or else |
|-|-|-|
| `book` | `booked`, if it was free or the client had it on hold | `taken by NAME`, even to the client that booked it |
| `hold` | `on hold`, if it was free | `taken by NAME`, even to its holder, and nothing is extended |
| `cancel` | `cancelled`, if the client had booked it or had it on hold | `not yours` |
| `who` | `free` | `held by NAME` |

A hold that isn't booked or cancelled lapses after `--hold TIME`, which is 10s by default and has to be
more than 0s. Nobody is told, and a lapse takes no position in the order. A hold is granted, or found
standing or lapsed, as of when the service takes the request up. That's when the leading site proposes
it, and the sites agree on that time along with the order.

A client sends its lines in order, each at its TIME, or when the one before is answered if that's
later. It believes an answer only with three distinct endorsements from one site. It asks the site that
it last believed, at first its home, and the next site after each 2 s without an answer. Its messages
travel as if it were at its home, so they can be lost or cut off, but an outage never stops it. A wait
counts from the first sending, and of two medians the report gives the lower.

Names and appointments use a to z, digits and hyphens, and all of a client's lines need the same HOME.
Blank lines and those that start with `#` are skipped. A second `--clients` replaces the first.
`--clients` can't go with `--requests` or `--interval`, and `--hold` and `--answers` both need it.

`--answers` prints only a line for each request, such as `#1 cy book mon-9: booked`. Any broken rule, or
the line about `--patience`, then goes to standard error. It can't go with `--trace`.

## Choosing the faults
`--outage` stops a site or a server, `--cut` cuts some sites off from the rest, and `--loss` drops a
percentage of the messages. An outage or a cut lasts for the period after its `@`, which is written
`FROM..UNTIL`. Either end of the period, or the whole of it, may be left out.

`--liar` corrupts a server. The service is built to survive one liar in each site, but you can add more
to see it fail. You can repeat `--liar`, `--outage` and `--cut`.

| A liar that is | Does this |
|-|-|
| `silent` | It sends nothing. |
| `two-faced` | It offers its peers different steps, and backs each peer's vote to that peer alone. Half of its answers are false. |
| `forger` | It sends false answers, and made-up decisions whose certificates are padded with repeated, foreign and stale endorsements. |
| `staller` | It offers empty steps, calls for far-off rounds and replays old messages and answers. |
| `erratic` | It keeps switching among those and honesty. This is the default, as in `--liar 2.4`. |

## How a run ends
A run finishes when its work is done, and stops early if a safety rule breaks. Otherwise it gives up
after `--patience`, 30s by default, with no commit or answer and nothing left to happen.

The command exits with 0 if no rule broke, even if faults kept requests from being committed. It exits
with 1 if a rule broke, 2 for a bad option or file, 3 if the output couldn't be written, and 102 if it
ran out of memory.

## What's proved
A *step* is one thing that a site's servers agree to do, and a *dispatch* is all that the site says to
one other site in that step. A *certificate* is three distinct endorsements from one site's servers.

These hold at every moment of a run, for any number of sites with at most one liar in each, whatever
the liars send and whatever is lost, repeated or reordered:
- Honest servers never commit different requests at one position.
- No honest server commits a request twice.
- An honest server commits only what a majority of the sites have accepted.
- A site's honest servers never decide on different steps.
- A site votes as one. If a dispatch has a certificate, each of that site's honest servers endorses
  it on taking that step, and endorses no other for that step and destination.
- A client believes an answer only once an honest server has committed its request, and only the
  answer that the committed order gives it.
- A request that's sent after another was answered comes later in the order, and sees that one's
  effect.
- Honest servers agree on when each request was taken up, and that lies between its first sending and
  its answer.
- A booking stands for ever, unless its client cancels it.
- A hold that isn't cancelled stands for any later request that's answered less than `--hold` after
  the hold was first sent. That counts from the sending, so a hold whose answer is held up may
  have lapsed by the time that its client is told `on hold`.
- A request that's first sent more than `--hold` after a hold was answered finds the appointment free,
  unless it has been booked or held anew.

Their proofs assume the following (`Run.is_unforged`, `Run.has_certified` and `Run.is_at`):
- Each honest server has a key of its own site, and knows how many sites there are and how long a hold
  stands. That's proved of the simulator.
- Endorsements can't be forged. That's taken as given, but the compiler checks that only the simulator
  hands out keys, and that honest code endorses only in four methods, which the proofs cover.
- No request is made up, changed, or committed before it's sent. That's taken as given, but the
  compiler checks that only the simulator can issue one.
- For the rules about time, no honest server's clock is fast, and a request says truly when it was
  first sent. That's taken as given.

These hold of honest servers and of clients, however many liars there are:
- A dispatch counts only with a certificate from the site that sent it. A server refuses any other,
  even if a peer passes it on.
- A server takes only the steps that three of its site's servers confirmed, in order, and never takes
  back a vote or a commit.
- When a site needs several rounds to agree on a step, the server that leads a round believes a report
  of an earlier round's choice only if three servers voted for it. No server confirms a step in a
  round that it has given up on.
- The time that a site goes by never runs backward.
- A client believes only a certificate, of one answer to the request that it's waiting on.
- A server endorses only the answer that its own order gives a request, by the table above. Nobody
  loses an appointment there except by cancelling it, or by a hold's lapsing.

It's also proved that the network drops a message if its server is down when it arrives, or if a cut
stands in its way when it leaves or arrives. That includes a client's messages with `--clients`.
Generated requests are handed straight to a site, so no cut stops them.

The proofs don't rule out a panic or running out of memory. They cover each server's own order of
requests and the certificate that a client believes, but not the code that collects and prints those.

## What's only tested
- That anything is committed at all, and each request in the end. Servers that did nothing would keep
  every rule above. The tests include a liar that controls what its site hears and says, as it can
  when another of that site's servers is down. None of the command's own liars does that.
- That a client which can reach a working majority is answered in the end, and that a request which is
  sent again is answered again. A client that believed nothing would keep every rule above.
- That a hold's time runs from when the service gets to it, and not from when it was sent, and that
  with no liars, a minority never starts it. A service that timed each request from its first sending
  would keep every rule above.
- That with no liars or loss, a site works within 5 s of its third server's return, however long that
  was away.
- That a run's cost stays in proportion to its length when a site has two working servers, or there's
  no majority. slow/even_split.sh has the largest of those runs, and the gate leaves it out.
- That a minority which is cut off commits no request that was sent afterward.
- That a server which is down does nothing, and misses its clients' requests.
- That a client which tries again sends the very same request, with its first time of sending. The
  proofs would count any other as a new request, which could be carried out as well.
- The rest of the simulator: reading the file and the options, when and where its clients send, that
  messages go through the network, its liars, its timing, its counts and the report.

Every run also checks, as it goes, that a site's honest servers take the same steps, that all honest
servers commit the same request at each position, that no request is committed twice, that a majority
of sites really accepted each commit, that no commit has a time that's still to come, and that each
answer a client believes is the one that the order gives. That's what notices the harm that two or more
liars in one site can do.

## Limits
### A run can give up too soon
With many sites or heavy loss, the default `--patience` can be too short, so this may come just above
the verdict:

    A majority of sites was still working, so a longer --patience may help.

It means that a request was still waiting, that its client could reach a working majority, and that
`--loss` is under 100. A working majority's sites can reach each other, and each has three honest
servers running. A generated request waits until it's committed, and can reach every site. A client's
waits until it's answered. A run with no hold, liar, outage, cut or loss doesn't print the line, since
nothing is holding it up.

### Holds
- Before it proposes a hold, the leader calls the roll, and waits for a majority of the sites to answer.
  So with no liars, a minority never starts a hold's time, but a hold takes one more round trip between
  sites.
- Under heavy loss with a bare majority, a hold takes longer than other requests.
- A liar, lost messages, or an outage or a cut that begins once the hold is on its way, can still hold
  up the answer while the hold's time runs. A client may then be told `on hold` of a hold that has
  lapsed.

### What the report leaves out
- A request with `no answer` may still have been committed.
- The count of bad certificates leaves out forgeries inside a site's own offers and decisions.

### Time and memory
There's no limit on a run's size but memory. These times vary with the machine.
- 100,000 requests take under a minute and about 2 GB, and no more if servers, sites or the majority
  are lost.
- 1,000 sites take about 3 seconds and 1 GB, and both grow with the square of the sites.
- Idle time is simulated too, since the leader keeps sending heartbeats. With three sites, each hour up
  to the latest TIME costs about half a second and 35 MB.
- A client that's waiting asks again every 2 s, so many that wait for hours are costly: 1,000 of them
  add 2 to 5 seconds for each hour.
- Two stallers in one site make long runs slow: 1,000 requests take about half a minute.

## How it's put together
| | The rules that keep it safe | When to use them |
|-|-|-|
| Within a site | src/endorser.stet | src/agreement.stet |
| Among sites | src/paxos.stet | src/voter.stet |

src/site.stet feeds each agreed step to the site's voter, src/replica.stet endorses what comes of it,
and src/server.stet joins the two layers. A voter keeps its requests in a src/backlog.stet, and
src/timekeeper.stet says how a hold gets its time. src/clerk.stet carries out the committed requests in
a src/diary.stet and endorses the answers, and src/client.stet decides whether to believe them.
src/safety.stet states the rules of a whole run, and is only there to be proved.

src/simulation.stet runs the servers, the network and the liars, and its two parts in src/simulation/
send the generated requests and the clients' lines. src/audit.stet watches for a broken rule,
src/ending.stet works out how the run ended, and src/report.stet prints it.

A module's own tests are beside it, and share src/fixtures.tests. The tests of whole runs are in
src/runs/, and those of the command are in src/command/, with a file for each subject. The scripts in
test/ and slow/ run the built program. To check a change, run `stet prove --thorough` and then
`stet test --thorough --scripts`. NOTES.md has the rules that a change has to keep.
