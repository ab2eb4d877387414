# Notes

## Open questions
SPEC.md is silent on these. Each has the answer that the library gives today.

- **May a member vote by proxy?** No. "Each member counts once" is read as one ballot for each
  member who is there, in the room or remotely.
- **Does a vote stand if the quorum is lost while it's open?** Yes, since the spec asks for the
  quorum when a vote opens. The chair can cancel the vote instead, and take it again later.
- **May members move and debate without a quorum?** Yes. Only the vote waits.
- **Does the chair break a tie?** No. A tie rejects the question.

## Rules that must always hold
1. **Amendments first.** An amendment is settled before the motion that it changes.
2. **Quorum.** No vote opens without the required number of members present.
3. **Counted once.** Each member counts once, toward the quorum and in a vote, and nobody else
   counts at all.
4. **New voices first.** Someone who hasn't spoken on the question goes ahead of someone who has.
5. **Faithful wording.** A question's wording changes only when an amendment to it is adopted, and
   then just as that amendment says.
6. **Majority.** Nothing is adopted without the majority that the bylaws ask for.
7. **Harmless refusals.** A report that's out of order changes nothing.

## Other rules
- The roll is fixed when the assembly begins.
- A question and its seconds stand when the members who gave them leave.
- A vote's voters are the members present when it opens. One who drops out may vote on returning,
  and one who wasn't there waits for the next vote.
- A ballot can't be changed, and stands if its member leaves.
- The server may close a vote with ballots missing. Those members count as abstaining, and are
  reported apart. Nothing is adopted without at least one yes.
- Bylaws are refused if a tie or a minority could adopt a question, or if nothing could.
- Each question has its own hands and its own count of turns. The fewest turns go first, and then
  the earliest hand. The mover has no special place.
- An absent member's hand keeps its place, but is skipped and holds up no vote. A speaker who leaves
  loses the floor, and the turn counts.
- A vote waits for the speaker, and for every present member whose hand is up on that question.
- A question is debated, amended and voted on only once it has its seconds.
- A member may amend, move a closure or withdraw between speeches, or during their own, which ends it.
- An amendment is refused if it, with the amendments under it, would leave the motion blank.
- A motion is blank if it has only whitespace, control characters and those that Unicode calls
  invisible. In a motion that has words too, such characters are kept.
- The mover may withdraw the pending question until an amendment to it has been adopted.
- A motion to close debate needs a quorum to be moved, and can't be debated or amended. If adopted,
  it ends speeches and amendments on just the question under it. If rejected, it may be moved again.
  If the quorum is lost before its vote, debate waits until the quorum is back or it is withdrawn.
