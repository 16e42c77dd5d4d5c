# Reviews

## 2027-01-08, at 0ebfa4a
**No bug found.**

### What was tried
All of it was through the built command.
- 12,000 random scenarios against a separately written model, with ties, extreme points, stops, restarts and cuts, half with faults and half with `--relay`. Every final list was right, as were the groups at each settled `show`. In the 3,000 with neither, each region's list at each `show` matched too, and so did the counts of scores, removals and messages, with 8,093 kept disqualifications among them.
- 4,000 more, each with and without `--relay`. Commenting out the disqualifications of held-back scores that could never be listed changed nothing under "sent". With no faults or outages, relaying added no score or removal. Once the network was mended, `settle` took at most two rounds, or three with relaying.
- Odd input: empty, cut short, given twice, through a link, a folder, the program's own output, bad UTF-8, a byte order mark, CRLF, and names with `#`, `|`, wide or control characters. Also a full disk for the output.
- README.md's example season and the four rows of its relaying table, whose figures all match.
- Large runs. 1,000 regions, a million rounds, a list of 100,000 places, and 300,000 equal scores disqualified in turn each took under 5 seconds. The slowest were `--regions 1000 --relay` (2 minutes and 3 GB, a cost that the owner has accepted), `--regions 30 --loss 99 --relay` (48 seconds) and `--restarts 5000` (38 seconds).

### For the owner to decide
These look deliberate, and none loses a score, but each could mislead a user.

1. **A group's list can change after "Settled in groups", with no new score, removal, restart or mended link.** `settle` doesn't wait for a stopped region's delayed message. With `play --relay`, the `show` below prints `Settled in groups after 1 round: b c`, with both their lists empty. After the next `exchange` they list `x 5`, and it's "Not settled".

       regions a b c
       top 1
       delay 99
       score a x 5
       exchange
       stop a
       delay 0
       settle
       show
       exchange

2. **"Released after being held back" uses a narrower "held back" than kept disqualifications do.** It only counts a score that sat out a round, and a `settle` with nothing to send runs no round. The scenario below reports 0 released, though `y 5` was held back and then sent. With `exchange` for the second `settle`, it reports 1. One of the owner's cases for relaying expects such a 0.

       regions a b
       top 1
       score a x 9
       settle
       score a y 5
       settle
       disqualify a x 9
       settle

3. **A scenario can't always void a region's own game.** After `score a x 5`, `score b y 5` and `score b x 5`, the line `disqualify b x 5` strikes out a's score, as the older one, and not b's. So x loses first place to y, and the disqualification is sent, with no warning. README.md gives that rule, but it matters more now that regions void their own games.
