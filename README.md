# Leaderboards Without Every Score

A multiplayer game records far more scores than it's worth copying between its regions, yet every region should show the same top players. This program shows how they can agree while sending each other only the few scores that could be on the list, even when cheats are disqualified, messages are lost and regions restart.

It's a simulator, and uses no real network. You give it a scenario, or let it make up a season, and it prints each region's leaderboard and the traffic that was saved.

## Running it
`stet build` builds the command as tmp/main. Run the examples from the top of the project.

### Playing a scenario
`play` reads a scenario from a file, or from standard input with `-`. In this one a cheat is caught, and a score that only the west had seen takes the free place.

    tmp/main play - <<END
    regions east west
    top 2
    score east mallory 9999
    score east ann 90
    settle
    score west bob 70
    score west cy 60
    show
    disqualify east mallory 9999
    settle
    END

It prints:

    At line 8:
    #  east           west           all valid scores
    1  mallory 9,999  mallory 9,999  mallory 9,999
    2  ann 90         ann 90         ann 90
    Settled after 1 round. Every list equals the one from all valid scores.

    At the end:
    #  east    west    all valid scores
    1  ann 90  ann 90  ann 90
    2  bob 70  bob 70  bob 70
    Settled after 3 rounds. Every list equals the one from all valid scores.

    traffic   sent  copying everything    saved
    scores       3                   4    25.0%
    removals     1                   1     0.0%
    bytes      188                  67  -180.6%
    Scores: 4 recorded, 3 shared, 1 of those released after being held back.
    Messages: 6 sent, 0 lost. Restarts: 0.

The scores of bob and cy were too low for the list, so the west *held them back*. The disqualification *released* bob's, and cy's was never sent. With so few scores the messages cost more than they save, but a season's figures below are very different.

A scenario begins with `regions` and `top`, and a word that begins with # starts a comment. examples/cheater.txt is a longer one, with lost messages and a restart.

| Instruction | What it does |
|-|-|
| `regions NAME...` | Names the regions, up to 1,000. |
| `top N` | Says how many places a list has. |
| `score REGION PLAYER POINTS` | Records a score. A tie goes to the earlier line. |
| `disqualify REGION PLAYER POINTS` | That region disqualifies the oldest such score that it recorded itself or, if there's none, the oldest from any region. It skips those that an earlier line disqualified, even if it hasn't heard. |
| `remove REGION PLAYER` | That region removes the player for good. |
| `stop REGION`, `restart REGION` | Takes a region down, or starts it from its disk. |
| `cut A B`, `mend A B` | Breaks or restores the link between two regions. |
| `loss N`, `delay N`, `repeat N` | Sets the percentage of messages, from 0 to 99, that are lost, held for a later round, or delivered again. Each starts at 0. |
| `exchange` | Runs one round of messages. |
| `settle` | Runs rounds until the regions that can reach each other have nothing left to send. |
| `show` | Prints every region's list. |

### Simulating a season
`simulate` plays a random season, with removals, outages and a faulty network, until exchanges settle. It needs no options, and `simulate --help` lists them. The same seed always gives the same season.

    tmp/main simulate --regions 5 --top 3 --loss 50 --restarts 20 --seed 7

It prints:

    #  region 1      region 2      region 3      region 4      region 5      all valid scores
    1  p2996 98,248  p2996 98,248  p2996 98,248  p2996 98,248  p2996 98,248  p2996 98,248
    2  p6997 97,925  p6997 97,925  p6997 97,925  p6997 97,925  p6997 97,925  p6997 97,925
    3  p998 97,871   p998 97,871   p998 97,871   p998 97,871   p998 97,871   p998 97,871
    Settled after 118 rounds. Every list equals the one from all valid scores.

    traffic     sent  copying everything     saved
    scores       839             400,000     99.7%
    removals   1,578                 120  -1215.0%
    bytes     78,342           4,710,588     98.3%
    Scores: 100,000 recorded, 53 shared, 10 of those released after being held back.
    Messages: 1,384 sent, 763 lost. Restarts: 20.

Both commands take `--brief`, which leaves out the number of rounds and the traffic, so that outcomes can be compared across seeds. The exit code is 1 for a mistake in a scenario, 2 for a wrong option or unreadable input, and 3 if the output was lost.

### Reading the report
- **All valid scores** is the list that one machine with every score and removal would show. It's worked out apart from the regions, as a check on them.
- **Settled** means that no region has anything left to send. That includes what a stopped region or a cut link is holding up, so a report can say "Not settled" straight after a `settle`. With relaying, which is described below, only working links count.
- **Sent** includes every resend and receipt.
- **Copying everything** is a perfect network that carries each score and removal to each other region once. The saving on removals is often negative, since most of them go everywhere anyway.
- A score is **shared** if it has ever been sent. It's also **released** if its region was holding it back at any moment before that, even if no round ran meanwhile.
- A message is **lost** if it never arrives, whether by chance or because its receiver is stopped or its link is cut when it would arrive. One that's in flight can still arrive after its sender has stopped.

## How it works
A region keeps every score that it records. A *removal* is the disqualification of a score or the removal of a player. In each round, a region sends each peer its own removals, and those of its own scores that are on its top list, until the peer confirms them with a receipt. When a removal lifts a held-back score onto the list, that score goes out in the next round.

A restart wipes a region's memory, and it starts again from its simulated disk. Receipts aren't saved, so it then sends its listed scores and its removals again.

A score is held back if its region has never sent it, and doesn't have it on its list. When a region disqualifies such a score, it keeps that to itself, since nobody else has seen the score. It sends every other removal, including the disqualification of a score that it once sent and that has since dropped off its list. Its disk says which scores it has sent, so a restart makes no difference.

### A long outage can wipe out the saving
A region can't tell a stopped peer from lost messages, so in every round it resends all that the peer hasn't confirmed. A random season's outages last at most five rounds, which is too short to show this. The next scenario has 8 regions, 200,000 scores and 4,000 disqualifications over 1,000 rounds, and one region is stopped for the first 600.

    sh examples/long_outage.sh 600 | tmp/main play - | tail -n 6

It prints:

    traffic         sent  copying everything     saved
    scores        66,789           1,400,000     95.2%
    removals     749,200              28,000  -2575.8%
    bytes     23,102,693          21,356,748     -8.2%
    Scores: 200,000 recorded, 984 shared, 0 of those released after being held back.
    Messages: 58,084 sent, 4,200 lost. Restarts: 1.

With 500 in place of 600 it saves 21.5% of the bytes, with 100 it saves 86.3%, and with 0 it saves 89.5%.

### Relaying
By default a region sends only its own news, so one cut link leaves lists wrong for as long as it lasts. With `--relay`, on either command, a region also passes on every removal that it has heard of, and other regions' scores that are on its own list. Here the west carries the news both ways.

    tmp/main play --relay --brief - <<END
    regions east west south
    top 2
    score east mallory 9999
    score east ann 90
    settle
    score east bob 70
    score south cy 80
    cut east south
    disqualify east mallory 9999
    settle
    END

It prints:

    At the end:
    #  east    west    south   all valid scores
    1  ann 90  ann 90  ann 90  ann 90
    2  cy 80   cy 80   cy 80   cy 80
    Settled. Every list equals the one from all valid scores.

A *group* is all the running regions that uncut links join, directly or through other running regions. With relaying, exchanges have settled once nothing is left to send within any group. If no group holds every region, the line under the lists names the groups. With `stop west` at the end of that scenario, it reads:

    Settled in groups: east | south. Lists that differ from all valid scores: 0.

Neither that line nor `settle` waits for a stopped region's delayed message, which can still change a settled group's list.

A region isn't told what's down, so it asks. It sends each peer a *bulletin*, which names a score by its region and serial number, and a region's removals by how many there are. The news itself follows only if the peer answers that it's behind. So when nothing goes wrong, no more scores or removals are sent, but the questions and answers cost messages and bytes:

| Season | `--relay` | Scores | Removals | Messages | Bytes | Bytes saved |
|-|-|-:|-:|-:|-:|-:|
| 8 regions | no | 91,187 | 381,688 | 90,195 | 12,328,540 | 87.4% |
| | yes | 140,148 | 453,640 | 190,439 | 26,667,039 | 72.9% |
| 100 regions | no | 101,680 | 5,937 | 52,359 | 2,654,336 | 97.8% |
| | yes | 177,502 | 42,680 | 1,085,471 | 45,437,077 | 62.5% |

Those two seasons are these, with and without `--relay`:

    tmp/main simulate --top 100 --regions 8 --scores 1000000 --players 200000 --disqualify 5000 --remove 2000 --restarts 50 --rounds 1000
    tmp/main simulate --regions 100

Relaying sends 2.2 times the bytes with 8 regions, and 17 times with 100. Every pair of regions compares notes, so the cost grows with the square of their number, and with the length of the list. With `--regions 300`, or `--regions 100 --top 100`, relaying sends more bytes than copying everything. `--regions 600` takes about 40 seconds and 1.3 GB to simulate.

## What's proved
The proofs hold for any number of regions, any list size, and any order of scores, removals, restarts and lost, late or repeated messages. They assume that disks survive and that messages aren't altered, and they don't rule out a crash, as from running out of memory. These five matter most, and hold with or without relaying:

1. **Once no region has anything left to send, every region's list is the one from all valid scores.**
2. **Even before that, a region's list is right for what it knows.** It has each player's best valid score, no player twice, and ties broken in one fixed order.
3. **No region forgets a score or a removal,** even in a restart.
4. **Disqualified scores never return.** A region never lists a score that it knows is disqualified, or a player that it knows is removed.
5. **A region only sends a score while it's on that region's list,** apart from naming it in a disqualification.

These are proved too:
- **Sending.** A region doesn't send a peer what the peer has confirmed, unless the region has restarted since. A peer learns all that's in a message that reaches it. Once nothing is left to send or in flight, a round sends nothing.
- **Kept disqualifications.** A region keeps one to itself exactly when it's holding that score back, and a restart doesn't change which those are. No other region has the score, and no region gets anything new to send.
- **Relaying.** Once exchanges settle, each group shows the right list for all that its members hold, and nothing more arrives after the last message until something changes. A group that holds every region shows the list from all valid scores, even with links cut.
- **Settling.** Without relaying, exchanges settle within two rounds in which every region is running and no message is lost or left in flight. Those are counted from the last score, removal or restart, and needn't be in a row. If `simulate` finishes, its season has settled.
- **Outages.** A stopped region sends nothing and doesn't change, and no message crosses a link while it's cut. A message counts as lost exactly when it has left the network without arriving.
- **Scenarios.** Each `score`, `disqualify` and `remove` line gives one score or removal, with that line's player and points, and `disqualify` picks the score that the table above says.
- **The check.** "All valid scores" is always the right list for the scores and removals that have been given so far.

`stet prove --list-claims` prints every claim in full.

## What's only tested
- Tests show that `settle` finishes with faults on, with a region or a link down, and with relaying.
- They check that relaying sends no more scores or removals when nothing goes wrong, and at most two and a half times the bytes on the season of 8 regions.
- They check the count of released scores and the other traffic figures, and that kept disqualifications add nothing to a whole run's messages and bytes.
- They check that the options take effect, and that loss, delay and repeats happen about as often as they're asked to.
- They cover splitting a scenario into words, which region or link an instruction acts on, the error messages and the exit codes.
- They cover the printed report, including which line it puts under the lists. Random scenarios compare the printed lists with a separate, plain model.
- They check that a million scores take seconds, with a thousand `show` lines, or with 100,000 places and as many disqualifications.

As it runs, each report also checks that the lists equal the one from all valid scores whenever it says so.

## Finding your way in the code
Each module in src/ begins by saying what it's for. Start with rules.stet, which defines a right list, and region.stet, which has the rules that a region follows. cluster.stet joins the regions, and cluster/guarantees.stet has the main theorems, whose longer arguments are in src/proofs/. simulation.stet adds the faulty network, and script.stet and season.stet drive it.

`stet prove --thorough` checks the proofs, and `stet test --thorough --scripts` runs the tests. A module's tests are beside it, those of the whole command are in src/command/, and the large runs are in test/. NOTES.md has the rules that must always hold.
