# Leaderboards Without Every Score

Game regions agree on a top list while sending each other only the scores that could be on it. It has the rules that each region follows, a simulated network, and a command that drives them.

A region keeps every score that it records. It sends each peer its removals, and those of its own scores that are on its own top list, until the peer confirms them. The rest are held back. When a removal lifts one onto the list, it goes out in the next exchange. A restart wipes a region's memory, and it starts again from its simulated disk.

## Running it
`stet build` builds the command as tmp/main.

    tmp/main simulate
    tmp/main simulate --regions 5 --top 3 --loss 50 --restarts 20 --seed 7
    tmp/main play examples/cheater.txt

`simulate` plays a random season, with removals, outages and a faulty network, until exchanges settle. `simulate --help` lists its options. The second command above prints:

    #  region 1      region 2      region 3      region 4      region 5      all valid scores
    1  p3985 98,264  p3985 98,264  p3985 98,264  p3985 98,264  p3985 98,264  p3985 98,264
    2  p6997 97,925  p6997 97,925  p6997 97,925  p6997 97,925  p6997 97,925  p6997 97,925
    3  p5983 97,905  p5983 97,905  p5983 97,905  p5983 97,905  p5983 97,905  p5983 97,905
    Settled after 110 rounds. Every list equals the one from all valid scores.

    traffic     sent  copying everything     saved
    scores       903             400,000     99.7%
    removals   1,737                 120  -1347.5%
    bytes     83,159           4,710,588     98.2%
    Scores: 100,000 recorded, 54 shared, 7 of those released after being held back.
    Messages: 1,409 sent, 797 lost. Restarts: 20.

"Sent" includes every resend and receipt. "Copying everything" is a perfect network that carries each score and removal to each other region once. So the saving is negative for removals, which always go everywhere, and for a run with only a few scores.

`play` runs a scenario from a file, or from standard input with `-`, and ends with the same report. A scenario begins with `regions` and `top`, and a word that begins with # starts a comment.

| Instruction | What it does |
|-|-|
| `regions NAME...` | Names the regions, up to 1,000. |
| `top N` | Says how many places a list has. |
| `score REGION PLAYER POINTS` | Records a score. A tie goes to the earlier line. |
| `disqualify REGION PLAYER POINTS` | That region disqualifies the player's oldest such score that isn't disqualified yet, wherever it was recorded. |
| `remove REGION PLAYER` | That region removes the player for good. |
| `stop REGION`, `restart REGION` | Takes a region down, or starts it from its disk. |
| `cut A B`, `mend A B` | Breaks or restores the link between two regions. |
| `loss N`, `delay N`, `repeat N` | Sets the percentage of messages, from 0 to 99, that are lost, held for a later round, or delivered again. Each starts at 0. |
| `exchange` | Runs one round of messages. |
| `settle` | Runs rounds until the regions that can reach each other have nothing left to send. |
| `show` | Prints every region's list. |

The exit code is 1 for a mistake in a scenario, 2 for a wrong option or unreadable input, and 3 if the output was lost.

## What's proved
These hold for any number of regions, any list size, and any order of scores, removals, restarts and lost, late or repeated messages. They assume that disks survive and that messages aren't altered.

- Once no region has anything left to send, every region's list equals the one computed from all valid scores.
- Even before that, a region's list is right for what that region knows: each player's best valid score, no player twice, and ties broken by one fixed order.
- No region forgets a score or a removal, even in a restart.
- A region never lists a score that it knows is disqualified, or a player that it knows is removed.
- A region offers a score only while that score is on its list.

src/rules.stet defines a right list. The claims are in src/region.stet and src/cluster.stet, and the argument for agreement is in src/proofs/agreement.stet.

## What's only tested
- That exchanges do settle, once every region is running and connected.
- The simulated faults, the random season, the reading of scenarios, the traffic figures and the printed report.

Each report also checks, as it runs, that settled lists equal the one computed from all valid scores.
