# Notes

## Open questions about the spec
- **Can a removed player come back?** Here a removal is a permanent ban. It covers all of that player's scores in every region, even those recorded later. A player who is let back in needs a new id.
- **Who wins a tie?** The spec only asks for consistency. Here the earlier score wins, by the time that its region stamped on it, then the lower-numbered region, and then the score that region recorded first.
- **Can a region be lost for good?** Here a restart loses a region's memory and never its disk. A held-back score has only one copy, so it would be lost with that disk.
- **Should regions pass on each other's news?** Here a region sends only its own scores and removals, so exchanges settle only while every region is running and can reach every other. If east disqualifies a score while its link to south is cut, south keeps showing that score, even though both can reach west. Relaying would mend that, at the cost of more traffic.
- **When are two names the same player?** Here a scenario's names must match byte for byte. Ann and ann are two players, and so are two encodings of José that look alike. Removing a misspelled name removes nobody who has played, with no warning. The alternative is to fold spellings together, or to warn of a name that never scores.
- **What if two regions disqualify the same score?** A scenario names a score by its player and points, so a second `disqualify` takes that player's next equal score, or is a mistake if there's none. To say "the same one again", scores would need names.

## Rules that must always hold
1. Once exchanges settle, every region shows exactly the top list that all the valid scores give.
2. No player is on a list twice, and every region breaks a tie the same way.
3. A valid score is never thrown away, however low it is, and no restart loses one.
4. Once a region has heard that a score is disqualified or a player is removed, it never shows that score or player again.
5. A region sends a score only while that score is on its own top list.
6. A region doesn't send a peer a score or a removal that the peer has confirmed, unless it has restarted since.
7. Exchanges do settle, once every region is running and messages get through.
8. A stopped region sends and hears nothing, and a cut link carries nothing either way.
9. "All valid scores" counts every score and removal that the season or the scenario gave, and no others.

## Other rules
- Any region may disqualify any score or remove any player, even one that it has never seen.
- A removal that's given twice counts as two, and each is sent. A random season may pick the same score or player more than once.
- A disqualification goes to every region and spells out its score, even one that was held back. Rule 5 is about scores that are sent to be listed.
- Receipts aren't saved. After a restart, a region offers every peer its listed scores and all its removals again.
- A message that's already in flight can arrive after its sender has stopped. It's lost if its receiver is stopped, or its link is cut, when it would arrive.
- A region's disk only grows. It keeps removed scores too, though they never count again, and a restart reads all of it.
- A random season never stops its last running region. That one restarts at once.
