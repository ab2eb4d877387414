# Notes

## Open questions
SPEC.md is silent on these. Each has the answer that the library gives today.

- **May a member vote by proxy?** No. "Each member counts once" is read as one ballot for each
  member who is there, in the room or remotely.
- **May a mover withdraw a question that's being debated, without asking anyone?** Yes, until it has
  been amended, and even once the assembly has voted to close debate on it. By moving the same words
  again and getting a second, they can reopen debate, and speak ahead of members who were waiting
  for a first turn. Withdrawal could instead be refused once the question has its seconds.
- **Is there a least number of ballots?** No. If a majority is of the votes cast, and the server
  closes the vote with one yes in and everyone else silent, the question is adopted. A vote could
  instead need as many ballots as the quorum.
- **Does a vote stand if the quorum is lost while it's open?** Yes, since the spec asks for the
  quorum when a vote opens. The chair can cancel the vote instead, and take it again later.
- **May members move and debate without a quorum?** Yes, unless a motion to close debate is pending.
  If that has its seconds and the quorum is then lost, nobody can speak until the quorum is back or
  its mover withdraws it, which they can't if they're the one who left. It could lapse instead.
- **May the chair rule a question out of order, or postpone it?** No. Once it has its seconds, it's
  voted on or withdrawn. A rejected closure or amendment may be moved again at once.
- **Can an amendment make a motion special?** No. An ordinary motion that's amended into a merger
  still needs only the ordinary majority. The chair could be allowed to reclassify it instead.
- **Is a passage found by whole words?** No, by its exact bytes. So "dos" is found inside "todos",
  and an "ñ" that's stored as an n and a tilde doesn't match the single character, and can be split.
  `wording_if_adopted` shows the result before the vote.
- **Does the chair break a tie?** No. A tie rejects the question.

## Rules that must always hold
1. **Amendments first.** An amendment is settled before the motion that it changes.
2. **Quorum.** No vote opens without the required number of members present.
3. **Counted once.** Each member counts once, toward the quorum and in a vote, and nobody else
   counts at all.
4. **New voices first.** Someone who hasn't spoken on the question goes ahead of someone who has.
5. **Faithful wording.** A question's wording changes only when an amendment to it is adopted, and
   then just as that amendment says.
6. **Majority.** Nothing is adopted without the majority that the bylaws ask for.
7. **Harmless refusals.** A report that's out of order changes nothing.

## Other rules
- The roll is fixed when the assembly begins.
- A question and its seconds stand when the members who gave them leave.
- A vote's voters are the members present when it opens. One who drops out may vote on returning,
  and one who wasn't there waits for the next vote.
- A ballot can't be changed, and stands if its member leaves.
- The server may close a vote with ballots missing. Those members count as abstaining, and are
  reported apart. Nothing is adopted without at least one yes.
- Bylaws are refused if a question could pass without more yeses than noes, or if none could pass.
- Each question has its own hands and its own count of turns. The fewest turns go first, and then
  the earliest hand. The mover has no special place.
- An absent member's hand keeps its place, but is skipped and holds up no vote. A speaker who leaves
  loses the floor, and the turn counts.
- A vote waits for the speaker, and for every present member whose hand is up on that question.
- A question is debated, amended and voted on only once it has its seconds.
- A member may amend, move a closure or withdraw between speeches, or during their own, which ends it.
- An amendment is refused if it, with the amendments under it, would leave the motion blank.
- A motion is blank if it has only whitespace, control characters and those that Unicode calls
  invisible. In a motion that has words too, such characters are kept.
- The mover may withdraw the pending question until an amendment to it has been adopted.
- A motion to close debate needs a quorum to be moved, and can't be debated or amended. If adopted,
  it ends speeches and amendments on just the question under it. If rejected, it may be moved again.
