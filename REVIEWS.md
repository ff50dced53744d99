# Reviews

## 2027-01-09, at 4a82458
One bug, about speed. I saw no wrong answer, lost request or panic.

### What I tried
- 25,000 random runs with at most one liar per site: 1 to 7 sites, overlapping outages and cuts, up to
  20% loss, and holds of 1 ms to 10 s. A separate model checked each report's order, answers and
  sending times, and that every client with a working majority was answered. All of them fit.
- 5,000 more with up to four liars in a site. Each fit the model's order and answers, or reported a
  broken rule and exited with 1.
- Odd files of clients (empty, CR LF, a byte order mark, bad UTF-8, a link, a pipe, a folder), odd and
  huge option values, a full disk, and README.md's two sample reports.
- Large and long runs under each kind of fault: 100,000 requests, 10,000 clients at once, 1,000 sites,
  an 8-hour day, and two servers that come back after 72 hours.

### Bug: a long run takes minutes if a site has just two working servers
    $ cat day.txt
    0s ann 1 book a
    8h bob 2 who a
    $ sitevote --clients day.txt --outage 1.1 --outage 1.2

This should take a few seconds. README.md says that an hour costs about half a second, and that 100,000
requests take under a minute. Losing the whole site, which leaves the same two sites to do the work,
takes 4 s. The program gives the right answers, but takes **140 s**, and the time grows with about the
square of the run's length:

| Run | `--outage 1` | `--outage 1.1 --outage 1.2` |
|-|-|-|
| that file, with bob at 1h | 0.3 s | 3 s |
| with bob at 4h | 1.2 s | 36 s |
| with bob at 8h | 4 s | 140 s |
| `--requests 10000` | 4 s | 19 s |
| `--requests 30000` | 7 s | 128 s |
| `--requests 100000` | 23 s | stopped after 9 minutes |

These were timed with `stet build`, up to four runs at once on four cores. One liar and one stopped
server in a site do the same, as in `--liar 1.1=silent --outage 1.2`, which took 17 s with bob at 2h.
So does an outage that ends: with no file, `--outage 1.1@1s..10h --outage 1.2@1s..10h` was stopped
after a minute.

### For the owner to decide
NOTES.md names both of these gaps, and neither breaks a stated rule.

1. **A client can be told `on hold` of a hold that has already lapsed, and lose the appointment.** This
   is the open question in NOTES.md.

       2s ann 1 hold mon-9
       30s bob 3 book mon-9
       31s ann 1 book mon-9

   With `--sites 4 --cut 1,2@1s..27s`, ann's hold is committed at 28.796s, and she's told `on hold` at
   28.844s. Bob is told `booked` at 30.199s, and ann `taken by bob` at 31.200s. Her 10 s ran from about
   2s, when no majority could have granted anything. The ticket says that a hold runs from its grant
   because "a request can take a while to get through", which is just this case. It isn't rare. A `who`
   sent straight after `on hold` answered `free` on:
   - 40 of 40 seeds with that even split
   - 40 of 40 with three sites and `--outage 1@2020ms.. --outage 3@1s..27s`
   - 23 of 40 with `--sites 5 --cut 1,2@1s..27s`
   - 1 of 40 with `--sites 1 --liar 1.1=two-faced --outage 1.2@1s..27s`, where no other site is involved
2. **With many sites, a run can give up though a majority works.** With `0s ann 1 book a`, `--sites 33`
   and sites 1 to 16 down, ann gets no answer, and the run gives up at 30s and exits with 0. Nothing in
   the verdict points to `--patience`. With `--patience 60s`, she's answered at 32.208s.
