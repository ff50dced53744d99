# Reviews

## 2027-01-09, at 4a82458
One bug, about speed. I saw no wrong answer, lost request or panic.

### What I tried
- 25,000 random runs with at most one liar per site: 1 to 7 sites, overlapping outages and cuts, up to
  20% loss, and holds of 1 ms to 10 s. A separate model checked each report's order, answers and
  sending times, and that every client with a working majority was answered. All of them fit.
- 5,000 more with up to four liars in a site. Each fit the model's order and answers, or reported a
  broken rule and exited with 1.
- Odd files of clients (empty, CR LF, a byte order mark, bad UTF-8, a link, a pipe, a folder), odd and
  huge option values, a full disk, and README.md's two sample reports.
- Large and long runs under each kind of fault: 100,000 requests, 10,000 clients at once, 1,000 sites,
  an 8-hour day, and two servers that come back after 72 hours.

### Bug: a long run takes minutes if a site has just two working servers
    $ cat day.txt
    0s ann 1 book a
    8h bob 2 who a
    $ sitevote --clients day.txt --outage 1.1 --outage 1.2

This should take a few seconds. README.md says that an hour costs about half a second, and that 100,000
requests take under a minute. Losing the whole site, which leaves the same two sites to do the work,
takes 4 s. The program gives the right answers, but takes **140 s**, and the time grows with about the
square of the run's length:

| Run | `--outage 1` | `--outage 1.1 --outage 1.2` |
|-|-|-|
| that file, with bob at 1h | 0.3 s | 3 s |
| with bob at 4h | 1.2 s | 36 s |
| with bob at 8h | 4 s | 140 s |
| `--requests 10000` | 4 s | 19 s |
| `--requests 30000` | 7 s | 128 s |
| `--requests 100000` | 23 s | stopped after 9 minutes |

These were timed with `stet build`, up to four runs at once on four cores. One liar and one stopped
server in a site do the same, as in `--liar 1.1=silent --outage 1.2`, which took 17 s with bob at 2h.
So does an outage that ends: with no file, `--outage 1.1@1s..10h --outage 1.2@1s..10h` was stopped
after a minute.

### For the owner to decide
NOTES.md names both of these gaps, and neither breaks a stated rule.

1. **A client can be told `on hold` of a hold that has already lapsed, and lose the appointment.** This
   is the open question in NOTES.md.

       2s ann 1 hold mon-9
       30s bob 3 book mon-9
       31s ann 1 book mon-9

   With `--sites 4 --cut 1,2@1s..27s`, ann's hold is committed at 28.796s, and she's told `on hold` at
   28.844s. Bob is told `booked` at 30.199s, and ann `taken by bob` at 31.200s. Her 10 s ran from about
   2s, when no majority could have granted anything. The ticket says that a hold runs from its grant
   because "a request can take a while to get through", which is just this case. It isn't rare. A `who`
   sent straight after `on hold` answered `free` on:
   - 40 of 40 seeds with that even split
   - 40 of 40 with three sites and `--outage 1@2020ms.. --outage 3@1s..27s`
   - 23 of 40 with `--sites 5 --cut 1,2@1s..27s`
   - 1 of 40 with `--sites 1 --liar 1.1=two-faced --outage 1.2@1s..27s`, where no other site is involved
2. **With many sites, a run can give up though a majority works.** With `0s ann 1 book a`, `--sites 33`
   and sites 1 to 16 down, ann gets no answer, and the run gives up at 30s and exits with 0. Nothing in
   the verdict points to `--patience`. With `--patience 60s`, she's answered at 32.208s.

## 2027-01-09, at ad792aa
A second review, of what the first left out. One more bug, also about speed. I saw no wrong answer, lost
request or panic. The first review's bug is still there.

### What I tried
- 2,000 random runs with no `hold` line, with `--trace`, against a build from before holds (94929f0).
  Each printed the same bytes and exited alike.
- 1,500 random runs of generated requests with `--trace` and at most one liar per site: 1 to 20 sites,
  up to 30 outages and 10 cuts, and up to 45% loss. A separate script checked each certificate's
  endorsers, that no request was committed twice, that each had a majority on one side of every
  standing cut and none of it down, and the long-distance count where there were no liars. All of that
  held. 14 runs, all with 35% loss or more, left a request uncommitted though a majority worked (see 1).
- 1,000 more with up to four liars in a site. Each reported a broken rule, or had sound certificates and
  an order with no repeats, accepted by a majority.
- Long runs with no majority, a site or a server that misses hours and catches up, outages of up to a
  week, a liar in each of 300 sites, and 40,000 requests from one client.
- Files with the same lines twice, a last line cut short, names such as `hold` and `free`, names of
  2 MB, UTF-16, and the program's own output.

### Bug: a long run takes minutes if no majority can be reached
    $ sitevote --requests 100000 --outage 1 --outage 2

This should report that nothing was committed in under a minute, which is what README.md gives for
100,000 requests. That a minority commits nothing is one of SPEC.md's three rules, so it's a run that
people will try. I **stopped it after 500 s**. Smaller runs give the right verdict, but the time grows
with the square of the requests:

| `--requests` | `--outage 1` | `--outage 1 --outage 2` | `--sites 4` | `--sites 4 --cut 1,2` |
|-|-|-|-|-|
| 10,000 | 3 s | 9 s | 8 s | 33 s |
| 30,000 | 10 s | 95 s | 25 s | 275 s |
| 100,000 | 36 s | stopped after 500 s | | |

These were timed with `stet build`, four runs at once on four cores. It isn't the first review's case,
since every site here has four working servers or none. Clients that are cut off show the same growth.
With `--cut 3`, 10,000 clients that book 200 ms apart from each site in turn take 8 s, and 30,000 take 57 s.

### For the owner to decide
None of these breaks a stated rule, since rules 6 and 9 say only "in the end". In the first two, the run
gives up and exits with 0 though a majority works.

1. **Under heavy loss, a bare majority of many sites takes minutes or hours to commit anything.** Take
   `--sites 11` with sites 7 to 11 down, server 1 of each other site a silent liar, and `--patience 1h`.
   The six requests take 7 simulated seconds with `--loss 20`, 139 with 25, 277 with 30 and 879 with 35.
   With `--loss 40`, none is committed in the hour. Of the 14 random runs above, 12 committed everything
   with more patience, one committed nothing in 3 hours, and I stopped one.
2. **The longer a site has had just two working servers, the longer it takes to recover with a third.**

       0s ann 1 book a
       2s bob 1 book b

   With `--sites 1 --outage 1.1@1s.. --outage 1.2@1s..12h`, three honest servers are running from 12h on,
   but bob gets `no answer` on 20 of 20 seeds. With more patience, he's answered 37 s after the outage
   ends. That's 11 s after an outage of an hour, and 139 s after a week. If the whole site is down for
   the 12 hours, it's 3 ms.
3. **A second `--clients` replaces the first without a word.** `--clients a.txt --clients b.txt` runs
   only b.txt. `--help` doesn't say that it can be repeated, but `--liar`, `--outage` and `--cut` add up.
