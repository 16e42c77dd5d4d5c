# Notes

## Open questions about the spec
None.

## Rules that must always hold
1. Once exchanges settle, every region shows exactly the top list that all the valid scores give. If relaying regions settle in separate groups, each group shows the one list that's right for all that its members hold.
2. No player is on a list twice, and every region breaks a tie the same way.
3. A valid score is never thrown away, however low it is, and no restart loses one.
4. Once a region has heard that a score is disqualified or a player is removed, it never shows that score or player again.
5. A region sends a score only while that score is on its own top list. The exception is a disqualification that's sent, which spells out its score even if another region is holding that back.
6. A region doesn't send a peer a score or a removal that the peer has confirmed, unless it has restarted since.
7. Exchanges do settle, once every region is running and messages get through. After the last message is gone, nothing more passes over a working link until something changes, so relayed news doesn't circle for ever.
8. A stopped region sends and hears nothing, and a cut link carries nothing either way.
9. "All valid scores" counts every score and removal that the season or the scenario has given so far, and no others. It's worked out apart from the regions, as a check on their lists.
10. In a run with no faults, stops, restarts or cuts, relaying adds nothing to the scores and removals that are sent.
11. A region keeps a disqualification to itself exactly when it's holding that score back: it recorded the score, has never sent it, and doesn't have it on its list, whether or not it has restarted. A kept disqualification costs no messages and no bytes, and isn't something left to send.
12. A scenario's `disqualify` never picks another region's score while the named region has a matching one left.

## Other rules
- Removing a player covers all of that player's scores in every region, even those recorded later.
- Any region may disqualify any score or remove any player, even one that it has never seen.
- A removal that's given twice counts as two. If a region sent the first, it sends the second too. A random season may pick the same score or player more than once.
- The earlier score wins a tie, by the time that its region stamped on it, then the lower-numbered region, and then the score that region recorded first.
- In a scenario, a score's time is its line number. A larger number takes more bytes, so even blank lines can move the bytes a little.
- A scenario's names match byte for byte, and removing a misspelled name gives no warning.
- A score counts as sent once it's in a message, even one that's lost to a cut link or a stopped peer. One that was on the list only between two exchanges hasn't been sent.
- A region's disk only grows. It keeps removed scores too, though they never count again, and a restart reads all of it.
- Relayed news takes two rounds to get through each region that carries it. A region's own news goes out at once.
- A relaying region's unanswered question is something left to send. So the lists can all be right a round before they're "Settled", and a restarted region asks its questions again.
- A random season never stops its last running region. That one restarts at once.
- A random season's moderators pick from their own region's list, which relaying can bring up to date sooner. So if anything goes wrong, the same seed can give other removals with `--relay`, and so other lists and slightly different bytes for "copying everything".
