# Leaderboards Without Every Score

Game regions agree on a top list while sending each other only the scores that could be on it. It has the rules that each region follows, a simulated network, and a command that drives them.

A region keeps every score that it records. It sends each peer its removals, and those of its own scores that are on its own top list, until the peer confirms them. The rest are held back. When a removal lifts one onto the list, it goes out in the next exchange. A restart wipes a region's memory, and it starts again from its simulated disk.

## Running it
`stet build` builds the command as tmp/main.

    tmp/main simulate
    tmp/main simulate --regions 5 --top 3 --loss 50 --restarts 20 --seed 7
    tmp/main play examples/cheater.txt

`simulate` plays a random season, with removals, outages and a faulty network, until exchanges settle. `simulate --help` lists its options. The second command above prints:

    #  region 1      region 2      region 3      region 4      region 5      all valid scores
    1  p3985 98,264  p3985 98,264  p3985 98,264  p3985 98,264  p3985 98,264  p3985 98,264
    2  p6997 97,925  p6997 97,925  p6997 97,925  p6997 97,925  p6997 97,925  p6997 97,925
    3  p5983 97,905  p5983 97,905  p5983 97,905  p5983 97,905  p5983 97,905  p5983 97,905
    Settled after 110 rounds. Every list equals the one from all valid scores.

    traffic     sent  copying everything     saved
    scores       903             400,000     99.7%
    removals   1,737                 120  -1347.5%
    bytes     83,159           4,710,588     98.2%
    Scores: 100,000 recorded, 54 shared, 7 of those released after being held back.
    Messages: 1,409 sent, 776 lost. Restarts: 20.

"Sent" includes every resend and receipt. "Copying everything" is a perfect network that carries each score and removal to each other region once. So the saving is negative for removals, which always go everywhere, and for a run with only a few scores. A message is "lost" if it never arrives, whether by chance or through an outage.

`play` runs a scenario from a file, or from standard input with `-`, and ends with the same report. A scenario begins with `regions` and `top`, and a word that begins with # starts a comment.

| Instruction | What it does |
|-|-|
| `regions NAME...` | Names the regions, up to 1,000. |
| `top N` | Says how many places a list has. |
| `score REGION PLAYER POINTS` | Records a score. A tie goes to the earlier line. |
| `disqualify REGION PLAYER POINTS` | That region disqualifies the player's oldest such score that isn't disqualified yet, wherever it was recorded. |
| `remove REGION PLAYER` | That region removes the player for good. |
| `stop REGION`, `restart REGION` | Takes a region down, or starts it from its disk. |
| `cut A B`, `mend A B` | Breaks or restores the link between two regions. |
| `loss N`, `delay N`, `repeat N` | Sets the percentage of messages, from 0 to 99, that are lost, held for a later round, or delivered again. Each starts at 0. |
| `exchange` | Runs one round of messages. |
| `settle` | Runs rounds until the regions that can reach each other have nothing left to send. |
| `show` | Prints every region's list. |

The exit code is 1 for a mistake in a scenario, 2 for a wrong option or unreadable input, and 3 if the output was lost.

## What's proved
These hold for any number of regions, any list size, and any order of scores, removals, restarts and lost, late or repeated messages. They assume that disks survive and that messages aren't altered, and they don't rule out a crash, as from running out of memory.

**The lists**
- Once no region has anything left to send, every region's list equals the one computed from all valid scores.
- Even before that, a region's list is right for what that region knows: each player's best valid score, no player twice, and ties broken by one fixed order.
- No region forgets a score or a removal, even in a restart.
- A region never lists a score that it knows is disqualified, or a player that it knows is removed.

**What's sent**
- An offer holds exactly the sender's own listed scores and removals that the peer hasn't confirmed. So a held-back or confirmed score isn't sent, except to name it in a disqualification.
- A delivered offer teaches its receiver all that it holds, and gets a receipt. A delivered receipt is remembered until that region restarts, after which it offers its listed scores and its removals again.
- Once exchanges have settled and the last message is gone, a round sends nothing.

**Settling**, counted from the last score, removal or restart
- With every region running, exchanges have settled after two rounds in which no message is lost or left in flight. Those needn't be in a row, since no lost, late or repeated message undoes any progress.
- With no faults and nothing down, every round is like that, so `settle` takes at most two. Every round comes to an end, whatever the faults.
- If `simulate` finishes, its season has settled.

**The simulated network**
- A stopped region sends nothing, and nothing about it changes. What it sent before it stopped can still arrive.
- No score, removal or receipt crosses a link while it's cut, in either direction. A message that's delayed until the link is mended can still arrive.
- A message is counted as lost exactly when it has left the network without ever arriving.
- The list called "all valid scores" is the right one for every score and removal that the simulation was given, and for no others.
- In a scenario, those are one for each `score`, `disqualify` and `remove` line, with that line's player and points. This starts from lines that are already split into words, and stops at the lists that the report is made from.

src/rules.stet defines a right list. The claims are beside the code, mostly in src/region.stet, src/cluster.stet and src/simulation.stet, and the longer arguments are in src/proofs/.

## What's only tested
- That `settle` finishes when faults are on, which depends on the random numbers, or while a region or a link is down.
- That loss, delay and repeats happen about as often as they're asked to.
- Splitting a scenario into words, its error messages, and that its other instructions, such as `stop` and `cut`, act on what they name.
- Which of a player's equal scores `disqualify` picks, and which region a `disqualify` or a `remove` starts from.
- That the list size is the one that was asked for, and that a random season has as many scores, removals and restarts as were asked for.
- The other traffic figures, the printed report and the exit codes. Random scenarios compare the printed lists with a separate, plain model.

Each report also checks, as it runs, that settled lists equal the one computed from all valid scores.
