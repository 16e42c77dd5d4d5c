# Reviews

## 2027-01-08, at 0ebfa4a
**No bug found.**

### What was tried
All of it was through the built command.
- 12,000 random scenarios against a separately written model, with ties, extreme points, stops, restarts and cuts, half with faults and half with `--relay`. Every final list was right, as were the groups at each settled `show`. In the 3,000 with neither, each region's list at each `show` matched too, and so did the counts of scores, removals and messages, with 8,093 kept disqualifications among them.
- 4,000 more, each with and without `--relay`. Commenting out the disqualifications of held-back scores that could never be listed changed nothing under "sent". With no faults or outages, relaying added no score or removal. Once the network was mended, `settle` took at most two rounds, or three with relaying.
- Odd input: empty, cut short, given twice, through a link, a folder, the program's own output, bad UTF-8, a byte order mark, CRLF, and names with `#`, `|`, wide or control characters. Also a full disk for the output.
- README.md's example season and the four rows of its relaying table, whose figures all match.
- Large runs. 1,000 regions, a million rounds, a list of 100,000 places, and 300,000 equal scores disqualified in turn each took under 5 seconds. The slowest were `--regions 1000 --relay` (2 minutes and 3 GB, a cost that the owner has accepted), `--regions 30 --loss 99 --relay` (48 seconds) and `--restarts 5000` (38 seconds).

### For the owner to decide
These look deliberate, and none loses a score, but each could mislead a user.

1. **A group's list can change after "Settled in groups", with no new score, removal, restart or mended link.** `settle` doesn't wait for a stopped region's delayed message. With `play --relay`, the `show` below prints `Settled in groups after 1 round: b c`, with both their lists empty. After the next `exchange` they list `x 5`, and it's "Not settled".

       regions a b c
       top 1
       delay 99
       score a x 5
       exchange
       stop a
       delay 0
       settle
       show
       exchange

2. **"Released after being held back" uses a narrower "held back" than kept disqualifications do.** It only counts a score that sat out a round, and a `settle` with nothing to send runs no round. The scenario below reports 0 released, though `y 5` was held back and then sent. With `exchange` for the second `settle`, it reports 1. One of the owner's cases for relaying expects such a 0.

       regions a b
       top 1
       score a x 9
       settle
       score a y 5
       settle
       disqualify a x 9
       settle

3. **A scenario can't always void a region's own game.** After `score a x 5`, `score b y 5` and `score b x 5`, the line `disqualify b x 5` strikes out a's score, as the older one, and not b's. So x loses first place to y, and the disqualification is sent, with no warning. README.md gives that rule, but it matters more now that regions void their own games.

## 2027-01-08, second review, at f3203a1
**One bug, of speed.** No wrong list, wrong count or lost score was found.

### Bug: a long scenario with many `show` lines takes minutes
This has as many regions and scores as README.md's large season, and shows ten places after each thousand scores:

    awk 'BEGIN {
      print "regions 0 1 2 3 4 5 6 7\ntop 10"
      for (i = x = 1; i <= 1000000; i++) {
        x = x * 16807 % 2147483647
        print "score", i % 8, "p" i % 200000, x % 100000
        if (i % 1000 == 0) print "settle\nshow"
      }
    }' | tmp/main play -

- **The right answer** is the same report within seconds. Without its `show` lines the scenario takes 2.5 seconds, and all that they add is 1,000 tables of ten rows. `show` is the only way to follow the lists through a season.
- **The program** took 138 seconds, and prints nothing until the end. The time grows with the square of the scenario's length: 8 seconds for 250,000 scores, and 33 for 500,000. Neither README.md nor NOTES.md warns of it.

### What was tried
All of it was through the built command, and aimed at what the first review left out.
- Both tickets' promise of "exactly today's report". 4,000 random scenarios with faults and outages, in which no region disqualifies a score that it's holding back, gave the same output as the build before each ticket (e4604e0, and 93bdc9d with and without `--relay`). `--brief` left out just what it should.
- Bytes and lost messages, against a separately written model. All matched in 5,000 scenarios with stops, restarts and cuts, and 15,541 kept disqualifications. So did the scores, removals and messages sent, the scores shared, and the bytes for "copying everything". This model has no relaying or random faults.
- 4,000 random seasons, each with and without `--relay`, with options at their edges: one region, player, score or round, the largest list and seeds, and far more removals than scores. Each settled, with as many scores, removals and restarts as were asked for. Options out of range were refused with exit code 2.
- Relaying's limit of 2.5 times the bytes, on twelve more seeds of the large season. They gave 2.08 to 2.23.
- Other large runs: a long outage, 200,000 `settle` lines, a chain of 100 relaying regions, and `--repeat 99` or `--delay 99`. Each took under 20 seconds. Ten million scores took 37 seconds and 3 GB.

### For the owner to decide
The first review's three points still stand.

4. **Adding kept disqualifications to a scenario can add a few bytes under "sent".** The scenario below sends 119 bytes, and 118 with its `disqualify` lines deleted. With blank lines in their place it sends 119, so the disqualifications themselves are free: a score's time is its line number, and a larger number takes more bytes. With 200,000 scores the difference was 7 bytes in 238,686. Someone who checks "no bytes" by deleting those lines would think that the rule is broken, and README.md doesn't explain it.

       { printf 'regions a b\ntop 1\nscore a ann 90\nsettle\n'
         for i in $(seq 10); do printf 'score a bob 1\ndisqualify a bob 1\n'; done
         printf 'score a ann 99\nsettle\n'; } | tmp/main play -

5. **One long outage can wipe out the traffic saved.** All that a peer hasn't confirmed is sent again in every round, however long it has been silent. After `regions a b`, `top 1`, `stop b` and `score a x 5`, a hundred `exchange` lines send that score 100 times. With 8 regions, 100 places, 200,000 scores, 4,000 disqualifications that are sent and 1,000 `settle` lines, stopping one region took the bytes from 1,987,377 to 58,959,335, nearly three times "copying everything". It follows from README.md's rules, but a random season's outages last at most five rounds, so its figures don't show it.

6. **A season with a very long list and many disqualifications is slow.** `simulate --scores 1000000 --players 200000 --top 100000 --disqualify 100000` takes 95 seconds, against 4 with `--top 100` and 7 with `--disqualify 0`. It isn't counted as a bug, since few would ask for both at once.
