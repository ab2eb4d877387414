# Notes

## Rules that must always hold
1. **Amendments first.** An amendment is settled before the motion that it changes.
2. **Quorum.** No vote opens without the required number of members present.
3. **Counted once.** Each member counts once, toward the quorum and in a vote, and nobody else
   counts at all.
4. **New voices first.** Someone who hasn't spoken on the question goes ahead of someone who has.
5. **Faithful wording.** A question's wording changes only when an amendment to it is adopted, and
   then just as that amendment says.
6. **Majority.** Nothing is adopted without the majority that the bylaws ask for.
7. **Harmless refusals.** A report that's out of order changes nothing.
8. **Enough ballots.** No question is decided on fewer ballots than the quorum that its vote opened
   with. No bylaws let fewer decide it, even when members stand aside.
9. **No escape by withdrawing.** A mover alone can't undo an adopted closure, or take a seconded
   question away from a present member who's waiting to speak on it. A mover's standing aside counts
   like anyone else's, even if the chair may then drop the motion.
10. **Stray values.** A senseless ballot or motion never stops the server.
11. **Speeches.** The end of one speech never ends another.
12. **Kept whole.** A postponed motion is never lost, doubled or changed. It stays on the list until
    it's resumed, and comes back with its amendments just as it left, whatever happened meanwhile.
13. **Postponed by vote.** While the quorum is present, only a vote postpones a motion.
14. **No shortcut by postponing.** Postponing never gets a motion voted on before its amendments, or
    gives anyone a fresh turn on it.
15. **Standing aside.** From the report on, a member who stands aside has no ballot counted on that
    motion or its amendments. An amendment that was decided earlier stands.
16. **Still a member.** Standing aside never costs a member a turn to speak, or their vote on another
    motion.
17. **Certain votes stand.** A vote that can be closed, and whose outcome is certain, is never thrown
    away.
18. **No stalling alone.** Once two of a member's amendments, closures and postponements on a question
    have been dropped or withdrawn without their seconds, they move no more on that question. The
    limit doesn't cover main motions, or bylaws that need no seconds.
19. **Dropped only if hopeless.** The chair never drops a seconded motion or amendment that the roll
    could still decide.
20. **Special is never easier.** Making a motion special never makes it easier to adopt.

## Other rules
- The roll is fixed when the assembly begins.
- Members may move and debate without a quorum.
- A question and its seconds stand when the members who gave them leave. Nothing lapses by itself,
  and a question can't be ruled out of order.
- A vote's voters are the members present when it opens, apart from any who stand aside from it. One
  who drops out may vote on returning, and one who wasn't there waits for the next vote. There are no
  proxies.
- A ballot can't be changed, and stands if its member leaves.
- A vote closes only with as many ballots as the quorum that applied when it opened, even if the
  second call has begun since. Abstentions count, and silence doesn't. Until then it stays open, for
  more ballots or to be canceled.
- A vote can be canceled until it has enough ballots to close and the missing ones couldn't change
  its outcome. A voter who has left might still return, so their ballot counts as missing.
- A vote with enough ballots stands even if the quorum is lost while it's open. In working out its
  majority, silent members count as abstaining, though they're reported apart.
- Nothing is adopted without at least one yes, and a tie rejects.
- The server may report that the motion is now special, even with questions above it, and there's no
  way back. The report is refused during the motion's own vote, even if it's already special.
- Bylaws are refused if a question could pass without more yeses than noes, or if none could pass.
- Bylaws are refused, naming the special majority, if its share is lower than the ordinary one's, or
  if it's of the votes cast while the ordinary one is of those present. "At least" a fraction is lower
  than "more than" that fraction.
- Each question has its own hands and its own count of turns. The fewest turns go first, and then
  the earliest hand. The mover has no special place.
- An absent member's hand keeps its place, but is skipped and holds up no vote. A speaker who leaves
  loses the floor, and the turn counts.
- Speeches are numbered from 1 through the whole assembly, and not afresh for each question.
- A vote waits for the speaker, and for every present member whose hand is up on that question.
- A question is debated, amended and voted on only once it has its seconds.
- A member may amend, move a closure or a postponement, or withdraw between speeches, or during
  their own, which ends it.
- An amendment, a closure or a postponement that goes without all of its seconds counts against the
  question that was pending when it was moved (rule 18). The count lasts through leaving, postponing
  and changes of wording. The member may still speak, second and vote, and move on other questions.
- A passage is found by its exact bytes, so "dos" is found inside "todos", and an "ñ" that's stored
  as an n and a tilde doesn't match the single character.
- An amendment is refused if it, with the amendments under it, would leave the motion blank.
- A motion is blank if it has only whitespace, control characters and those that Unicode calls
  invisible. In a motion that has words too, such characters are kept.
- The mover may withdraw the pending question until an amendment to it or a closure on it has been
  adopted, but not while it has its seconds and another present member has a hand up on it. A
  closure or a postponement can itself be withdrawn.
- A motion to close debate needs a quorum to be moved, and can't be debated or amended. If adopted,
  it ends speeches and amendments on just the question under it. If rejected, it may be moved again.
- The chair may drop the pending question if it lacks its seconds. A seconded closure or
  postponement can be dropped only if the quorum is missing and no vote is open. Debate then goes on
  with its hands and turns as they were.
- A member may move a postponement on the pending motion or amendment whenever a closure would be in
  order, and also once that debate is closed. It doesn't count toward the depth of amendments.
- A postponement is a question with no wording, and shows the motion that it would postpone. It needs
  its seconds and the ordinary majority, even for a special motion. It can't be debated or amended,
  and no closure or postponement can be moved on it.
- If a postponement is adopted, the motion and its unsettled amendments leave the stack together. If
  it's rejected, it may be moved again.
- The chair may postpone them without a vote exactly when next is to wait for a quorum, and the
  pending question is the motion or an amendment.
- Any number of motions may be postponed. They're listed in the order of their latest postponement,
  each with its amendments, and with whether that was by vote or for want of a quorum.
- Apart from resuming, every report that names a postponed motion or one of its amendments is
  refused, even a lowered hand.
- When nothing is pending, the chair may resume a postponed motion by its own id, with no vote and no
  quorum. It may be postponed again.
- Whenever nothing is pending and the quorum is present, next is to resume the earliest motion on the
  list that was postponed for want of a quorum. A new motion, or resuming any other, is then refused.
  Business that's already pending is never interrupted.
- The server may report that a member stands aside from the motion on the stack, by the motion's own
  id, even with questions above it. The member must be on the roll, and may be absent. The report
  doesn't end a speech. It's refused while any vote is open, even if it's a repeat.
- Standing aside covers the motion and all of its amendments, including later ones. It lasts through
  leaving and through postponing, and there's no way back. Any number of members may stand aside. A
  motion that's withdrawn and moved again is a new one, from which nobody stands aside.
- In those votes the member's ballot is refused, even an abstention. The vote doesn't wait for them,
  and they're in no part of its tally, so a majority of those present is worked out without them.
- A member who stands aside still counts as present for the quorum. They may move, second and speak,
  and they vote on a closure or a postponement.
- With the quorum present but fewer voters than the quorum, the vote doesn't open, and next is to wait
  for voters. An arrival or the second call may end the wait. Members may still speak, amend, withdraw
  or postpone by vote as usual, but the chair can't postpone (rule 13).
- In place of that wait, next is to drop the pending question if the members on the roll who don't
  stand aside are fewer than the lowest quorum in the bylaws. Exactly then, the chair may drop a
  seconded motion or amendment, even after an adopted closure. Amendments go first, one at a time.
  Members may still do all that they may while voters are awaited.
- Asked whether a member stands aside, the library answers for the motion on the stack, whatever is
  above it. With nothing pending, the answer is no.
