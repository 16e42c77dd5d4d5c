# Leaderboards Without Every Score

Game regions agree on a top list while sending each other only the scores that could be on it. It has the rules that each region follows, a simulated network, and a command that drives them.

A region keeps every score that it records. It sends each peer its removals, and those of its own scores that are on its own top list, until the peer confirms them. The rest are held back. When a removal lifts one onto the list, it goes out in the next exchange. A restart wipes a region's memory, and it starts again from its simulated disk.

One kind of removal isn't sent. When a region disqualifies a score that it's holding back, it keeps that to itself, since nobody else has seen the score. That means a score that it recorded, has never sent, and doesn't have on its list at that moment. It still sends the removal of a player, and the disqualification of another region's score, of a listed one, or of one that it once sent and that has since dropped off its list. Its disk says which scores it has sent, so a restart makes no difference.

## Running it
`stet build` builds the command as tmp/main.

    tmp/main simulate
    tmp/main simulate --regions 5 --top 3 --loss 50 --restarts 20 --seed 7
    tmp/main play examples/cheater.txt

`simulate` plays a random season, with removals, outages and a faulty network, until exchanges settle. `simulate --help` lists its options. The second command above prints:

    #  region 1      region 2      region 3      region 4      region 5      all valid scores
    1  p2996 98,248  p2996 98,248  p2996 98,248  p2996 98,248  p2996 98,248  p2996 98,248
    2  p6997 97,925  p6997 97,925  p6997 97,925  p6997 97,925  p6997 97,925  p6997 97,925
    3  p998 97,871   p998 97,871   p998 97,871   p998 97,871   p998 97,871   p998 97,871
    Settled after 118 rounds. Every list equals the one from all valid scores.

    traffic     sent  copying everything     saved
    scores       839             400,000     99.7%
    removals   1,578                 120  -1215.0%
    bytes     78,342           4,710,588     98.3%
    Scores: 100,000 recorded, 53 shared, 10 of those released after being held back.
    Messages: 1,384 sent, 763 lost. Restarts: 20.

"Sent" includes every resend and receipt. "Copying everything" is a perfect network that carries each score and removal to each other region once, even a disqualification that's kept. So the saving can be negative for removals, since all the others go everywhere, and for a run with only a few scores. A message is "lost" if it never arrives, whether by chance or through an outage. A shared score counts as "released", once, if its region was holding it back at any moment before it was first sent, even if no round ran meanwhile.

**A long outage can wipe out the saving.** A region can't tell a stopped peer from lost messages, so in every round it resends all that the peer hasn't confirmed. With 8 regions, 200,000 scores and 4,000 sent disqualifications over 1,000 rounds, 91% of the bytes are saved. With one region stopped for 100 rounds it's 88%, for 500 it's 21%, and for 600 it's negative. A random season's outages last at most five rounds, which is too short to show this.

`play` runs a scenario from a file, or from standard input with `-`, and ends with the same report. A scenario begins with `regions` and `top`, and a word that begins with # starts a comment.

| Instruction | What it does |
|-|-|
| `regions NAME...` | Names the regions, up to 1,000. |
| `top N` | Says how many places a list has. |
| `score REGION PLAYER POINTS` | Records a score. A tie goes to the earlier line. |
| `disqualify REGION PLAYER POINTS` | That region disqualifies the oldest such score that it recorded itself or, if there's none, the oldest from any region. It skips those that an earlier line disqualified, even if it hasn't heard. |
| `remove REGION PLAYER` | That region removes the player for good. |
| `stop REGION`, `restart REGION` | Takes a region down, or starts it from its disk. |
| `cut A B`, `mend A B` | Breaks or restores the link between two regions. |
| `loss N`, `delay N`, `repeat N` | Sets the percentage of messages, from 0 to 99, that are lost, held for a later round, or delivered again. Each starts at 0. |
| `exchange` | Runs one round of messages. |
| `settle` | Runs rounds until the regions that can reach each other have nothing left to send. |
| `show` | Prints every region's list. |

The exit code is 1 for a mistake in a scenario, 2 for a wrong option or unreadable input, and 3 if the output was lost.

Both commands take `--brief`, which leaves out the number of rounds and the traffic, so that outcomes can be compared across seeds.

## Relaying
By default a region sends only its own news, so one cut link leaves lists wrong for as long as it lasts. With `--relay`, on either command, a region also passes on every removal that it has heard of, and other regions' scores that are on its own list. Here west carries the news both ways:

    $ tmp/main play --relay --brief - <<END
    regions east west south
    top 2
    score east mallory 9999
    score east ann 90
    settle
    score east bob 70
    score south cy 80
    cut east south
    disqualify east mallory 9999
    settle
    END
    At the end:
    #  east    west    south   all valid scores
    1  ann 90  ann 90  ann 90  ann 90
    2  cy 80   cy 80   cy 80   cy 80
    Settled. Every list equals the one from all valid scores.

A *group* is all the running regions that uncut links join, directly or through other running regions. If exchanges settle and no group holds every region, the line under the lists names the groups. With `stop west` at the end of that scenario, it reads:

    Settled in groups: east | south. Lists that differ from all valid scores: 0.

A region isn't told what's down, so it asks. It sends each peer a *bulletin*, which names a score by its region and serial number, and a region's removals by how many there are. The news itself follows only if the peer answers that it's behind. So when nothing goes wrong, no more scores or removals are sent, but the questions and answers cost messages and bytes:

| Season | `--relay` | Scores | Removals | Messages | Bytes | Bytes saved |
|-|-|-:|-:|-:|-:|-:|
| 8 regions | no | 91,187 | 381,688 | 90,195 | 12,328,540 | 87.4% |
| | yes | 140,148 | 453,640 | 190,439 | 26,667,039 | 72.9% |
| 100 regions | no | 101,680 | 5,937 | 52,359 | 2,654,336 | 97.8% |
| | yes | 177,502 | 42,680 | 1,085,471 | 45,437,077 | 62.5% |

    tmp/main simulate --top 100 --regions 8 --scores 1000000 --players 200000 --disqualify 5000 --remove 2000 --restarts 50 --rounds 1000
    tmp/main simulate --regions 100

That's 2.2 times the bytes with 8 regions, and 17 times with 100. Every pair of regions compares notes, so the cost grows with the square of their number, and with the length of the list. With `--regions 300`, or `--regions 100 --top 100`, relaying sends more bytes than copying everything. `--regions 600` takes about 40 seconds and 1.3 GB to simulate.

## What's proved
Unless they say otherwise, these hold with or without relaying, for any number of regions, any list size, and any order of scores, removals, restarts and lost, late or repeated messages. They assume that disks survive and that messages aren't altered, and they don't rule out a crash, as from running out of memory.

**The lists**
- Once no region has anything left to send, every region's list equals the one computed from all valid scores. News that a stopped region or a cut link is holding up counts as left to send.
- Even before that, a region's list is right for what that region knows: each player's best valid score, no player twice, and ties broken by one fixed order.
- No region forgets a score or a removal, even in a restart.
- A region never lists a score that it knows is disqualified, or a player that it knows is removed.

**What's sent**
- A region sends a peer its own news in an *offer*. That holds just what the peer hasn't confirmed of the region's own listed scores and its own removals, apart from kept disqualifications. So a held-back score isn't sent, unless another region names it in a disqualification.
- A peer that gets an offer learns everything in it, and confirms it with a receipt.
- A region remembers the receipts that reach it until it restarts. Then it makes its offers as if nothing had been confirmed.
- Once no region has anything left to send and the last message is gone, a round sends nothing.

**Kept disqualifications**
- A region keeps a disqualification to itself exactly when it's holding that score back. It offers every other removal to every peer.
- A kept disqualification gives no region anything new to send, so it can't unsettle anything. No message ever carries it, unless another region disqualifies the same score.
- No other region has the score, so none can list it.
- A restart doesn't change which scores are held back.
- A region with peers only counts a score as sent once it has offered it, or has disqualified it while it was listed.

**Relaying**
- Once exchanges settle, every member of a group shows the list computed from all that the group's members hold. If the group holds every region, that's the list from all valid scores, even with links cut.
- Once exchanges have settled and the last message is gone, nothing more arrives anywhere until there's a score, a removal, a restart or a mended link.
- A bulletin has no score that's off its sender's list. It leaves out what the peer has answered that it holds, unless the sender has restarted since.
- A peer that gets a bulletin learns all the news in it, and a relayed score or removal is exactly the one that its source has.
- `settle` doesn't stop, and groups aren't reported, while two running regions have anything left to send over an uncut link. Neither waits for a stopped region's delayed message, which can still change a settled group's list.
- The members of a reported group are running and can reach each other, directly or through other members. They can reach no other running region.

**Settling**, counted from the last score, removal or restart
- Without relaying, exchanges have settled after two *clean* rounds, in which every region is running and no message is lost or left in flight. Those needn't be in a row, since no lost, late or repeated message undoes any progress. With relaying, the lists are right by then too, but there may be bulletins left to send.
- With no faults and nothing down, every round is clean, so without relaying `settle` takes at most two. Every round comes to an end, whatever the faults.
- If `simulate` finishes, its season has settled.

**The simulated network**
- A stopped region sends nothing, and nothing about it changes. What it sent before it stopped can still arrive.
- No message crosses a link while it's cut, in either direction, though relayed news can go round it. A message that's delayed until the link is mended can still arrive.
- A message is counted as lost exactly when it has left the network without ever arriving.
- When a region's own removal lifts a score that it was holding back, that score is noted as held back, and it notes none that wasn't. The count of released scores, which uses those notes, is only tested.
- At every `show` and at the end, the list called "all valid scores" is the right one for every score and removal that the simulation has been given so far, and for no others.
- A scenario gives the simulation one score or removal for each `score`, `disqualify` and `remove` line, with that line's player and points. Splitting the lines into words and printing the lists are only tested.
- A `disqualify` line never picks a score that an earlier line disqualified, or another region's while the named region has a matching one left. Apart from that, it picks the oldest.

src/rules.stet defines a right list. "All valid scores" comes from src/reference.stet for a season and from src/tracker.stet for a scenario, and neither shares any code with the regions. The claims are beside the code, mostly in src/region.stet, src/cluster.stet and src/simulation.stet, and the longer arguments are in src/proofs/.

## What's only tested
- That `settle` finishes when faults are on, which depends on the random numbers, or while a region or a link is down.
- That `settle` finishes with relaying. With no faults and nothing down it takes at most three rounds.
- That relaying sends no more scores or removals when nothing goes wrong, and at most two and a half times the bytes on the season of 8 regions.
- Which of its three forms the line under the lists takes, beyond the above, and the order of the groups in it.
- That a whole run's count of messages and bytes is the same with its kept disqualifications as without them, if those scores would never have been released.
- That loss, delay and repeats happen about as often as they're asked to.
- Splitting a scenario into words, its error messages, and that its other instructions, such as `stop` and `cut`, act on what they name.
- Which region a `disqualify` or a `remove` starts from, and that a `disqualify` is only refused if no matching score is left.
- That the list size is the one that was asked for, that `--relay` turns relaying on, and that a random season has as many scores, removals and restarts as were asked for.
- That a score counts as released exactly if it was ever held back. Random runs look at every region after every step.
- That a million scores take seconds, with a thousand `show` lines, or with 100,000 places and as many disqualifications.
- The other traffic figures, the printed report and the exit codes. Random scenarios compare the printed lists with a separate, plain model.

Each report also checks, as it runs, that the lists equal the one computed from all valid scores whenever it says so.
