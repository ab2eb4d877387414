# Notes

README.md defines the terms, and says what's proved and what's only tested.

## Rules that must always hold
1. **Amendments first.** An amendment is settled before the motion that it changes.
2. **Faithful wording.** A question's wording changes only when an amendment to it is adopted, and
   then just as that amendment says.
3. **New voices first.** Someone who hasn't spoken on the question goes ahead of someone who has.
4. **Speeches.** The end of one speech never ends another.
5. **Quorum.** No vote opens without the required number of members present. No question is decided
   on fewer ballots than the quorum that its vote opened with, even when members stand aside.
6. **Counted once.** Each member counts once, toward the quorum and in a vote, and nobody else
   counts at all.
7. **Majority.** Nothing is adopted without the majority that the bylaws ask for, and making a
   motion special never makes it easier to adopt.
8. **Certain votes stand.** A vote that can be closed, and whose outcome is certain, is never thrown
   away.
9. **Standing aside.** From the report on, a member who stands aside has no ballot counted on that
   motion or its amendments. It never costs them a turn to speak, or their vote on another motion.
10. **Postponed by vote.** While the quorum is present, only a vote postpones a motion.
11. **Kept whole.** A postponed motion is never lost, doubled or changed. It comes back with its
    amendments just as it left, so it's never voted on before them, and nobody gets a fresh turn.
12. **No escape by withdrawing.** A mover alone can't undo an adopted closure, or take a seconded
    question away from a present member who's waiting to speak on it. A mover's standing aside
    counts like anyone else's, even if the chair may then drop the motion.
13. **Dropped only if hopeless.** The chair never drops a seconded motion or amendment that the roll
    could still decide.
14. **No stalling alone.** Once two of a member's amendments, closures and postponements on a
    question have been dropped or withdrawn without their seconds, they move no more on it.
15. **Harmless refusals.** A report that's out of order changes nothing, and a senseless ballot or
    motion never stops the server.

## Other rules

### Moving and withdrawing
- Members may move, amend and debate without a quorum, but a closure or a postponement needs one.
- A question and its seconds stand when the members who gave them leave. Nothing lapses by itself,
  and a question can't be ruled out of order.
- A motion is blank if it has only whitespace, control characters and those that Unicode calls
  invisible.
- A passage isn't normalized, so an "ñ" that's stored as an n and a tilde doesn't match the single
  character.
- A closure or a postponement has no wording, and doesn't count toward the depth of amendments. It
  isn't debated, and nothing can be moved on it. If it's rejected, it may be moved again.
- An adopted closure ends speeches and amendments on just the question under it.
- A mover may withdraw a question of any kind, but not once an amendment to it has been adopted.

### Speaking
- The mover has no special place among the speakers.
- A hand may go up on a question under the pending one, even during the pending one's vote.
- While someone has the floor, no other member may move or withdraw a question.
- The turn of a speaker who leaves still counts.
- Speeches are numbered from 1 through the whole assembly, and not afresh for each question.

### Voting
- There are no proxies.
- A vote with enough ballots stands even if the quorum is lost while it's open. In working out its
  majority, silent voters count as abstaining, though they're reported apart.
- Bylaws are refused, naming the special majority, if its share is lower than the ordinary one's, or
  if it's of the votes cast while the ordinary one is of those present. "At least" a fraction is
  lower than "more than" that fraction.
- `mark_special` and `stand_aside` name the motion by its own id, even with questions above it. The
  first is refused during the motion's own vote, and the second during any vote, even as a repeat.
- Any number of members on the roll may stand aside, even absent ones.
- `is_standing_aside` answers for the motion on the stack, whatever is above it. With nothing
  pending, the answer is no.
- While `next` says to wait for voters or to drop a question, members may still speak, amend,
  withdraw or postpone by vote as usual.

### Postponing
- A member may move a postponement whenever a closure would be in order, and also once that debate
  is closed.
- The chair may postpone without a vote exactly when `next` says to wait for a quorum, and the
  pending question is the motion or an amendment.
- Any number of motions may be postponed, and each any number of times. The chair resumes one by the
  motion's own id, when nothing is pending, with no vote and no quorum.
