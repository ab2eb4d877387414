# Reviews

The owner has settled every case that the two reviews below left to decide. NOTES.md and README.md
have the rules as they now stand.

## 2027-01-07, at 28ac6a0

**No bug found.**

### What was tried
- 900,000 random reports from C, under memory sanitizers, against a new model written for this
  review. Every answer matched, as did the chair's screen after each report. The reasons for
  refusals weren't compared. The meetings had 1 to 40 members, repeats on the roll, ids and
  majorities at the limits of 64 bits, stale ids, stray ballots and offsets, and bad UTF-8.
- Each Unicode character as a whole motion. Whitespace and control characters are all refused. A few
  others that may show as nothing, such as the empty Braille cell U+2800, are accepted.
- Size: 10,000 members who all speak, half of whom stand aside (about 2 s in all), amendments 5,000
  deep (0.8 s), 30,000 postponed motions (0.6 s), and finding 2 MiB in 4 MiB of repeating text
  (0.02 s).
- The gaps that README.md and NOTES.md name, through the small caller.

### For the owner to decide
Each of these may be what you want, but could hurt a member. The worst is first. The reports are the
small caller's, with members 1 to 5 present.

1. **A ballot on an amendment stands, though its member stands aside afterward.** After
   `move 1 Pagar 100 al consejo`, member 5 moves to replace "100" with "900". That's adopted 3 to 2,
   with member 5's yes. `stand-aside 5 1` is then accepted with no warning, and the assembly goes on
   to adopt "Pagar 900 al consejo". Without that ballot, the amendment would have been rejected.
   Rule 15 says "never has a ballot counted on that motion or its amendments", but the ticket gives
   no way to refuse this report or to undo a decision. Does the rule apply only from the report on?
   If not, should the server be told, or the amendment be voted on again?
2. **Those who stand aside can hold up all other business.** This goes further than the open question
   in NOTES.md. Members 1 to 4 stand aside from member 1's seconded motion, so next is to wait for
   voters, even after `second-call`. Members 1 to 3 vote down a postponement. `drop`, `postpone` and
   any new motion are refused. If the quorum is lost, the chair can postpone the motion, but it has to
   be resumed first as soon as the quorum is back. Once a closure on it is adopted, even its mover
   can't withdraw it. Should the chair have a way out?
3. **A mover can shed their standing aside, and their used turns.** Member 5 moves "Aprobar mis
   cuentas", stands aside, and uses both turns. After `withdraw 5 1`, they move the same words again,
   and get a second. They may now speak again, and their yes is accepted. README.md leaves it to the
   server to report the standing aside again. Is that enough?
4. **A vote can be closed while the missing ballots could still change it.** `yes 1 1`, `yes 2 1`,
   `no 3 1` and `close 1` adopt a motion with two members silent, and `no 4 1` is then refused. Only
   the server's clock prevents that.
5. **A dropped connection can cost a member both their turn and their vote.** After `raise 3 1`,
   `leave 3`, `open 1` and `arrive 3`, member 3 hasn't been heard and their ballot is refused. The
   only remedy is to cancel the vote, and `next` gives no hint of it.
6. **A repeated `resume` can undo a later vote to postpone.** The chair postpones question 1 for want
   of a quorum and resumes it, and the members then vote to postpone it. A late copy of that
   `resume 1` is accepted, and next is to vote on the motion.
7. **A passage may be part of a word.** On "Pagar a todos", `amend 2 1 dos|tres` is accepted, and
   would give "Pagar a totres". Members see that only if the server shows `wording_if_adopted`.
8. **An amendment can't make a motion special by itself.** "Estudiar la fusión" is amended to
   "Aprobar la fusión", and its vote opens as an ordinary one unless the server calls `mark_special`
   first. Once it's open, the vote has to be canceled to mend that.

## 2027-01-07, at 12cb8cd

**No bug found.** This review looked where the one above didn't.

### What was tried
- **Reasons for refusals.** From C, each kind of report was tried in every state that one motion can
  reach, under five sets of bylaws with 1 or 2 members and one turn each (15 million states). So were
  the first 3 million states with 3 members. All 39 reasons came up, and each was true when given.
- **Dead ends.** From each of those 15 million states, some reports clear the stack, though they may
  need the members' help.
- **Passages.** 300,000 searches in repetitive text of 1- to 4-byte characters matched a plain
  search, with the bytes next to unreadable memory. Each of the 111,000 passages found was amended,
  and gave the right wording. Near misses of 1 MiB in 4 MiB took at most 0.003 s.
- **A long-running server.** Memory stayed level over 300,000 motions. Eight threads each ran their
  own assembly, moved it with `memcpy` and left it for another thread to free, and eight read one
  assembly at once. Helgrind found no race, and replays gave the same ids and order of speakers. A
  vote of 100,000 members took under 0.03 s, even with ids that differ only in their high bits.
- **The ticket's six cases,** through the small caller.
- **The claims that the header calls "not proved".** The generated chair.h says that of all 30
  `every pub method` claims, which include "Harmless refusals". The label seems to be the
  toolchain's mistake: in a copy, `stet prove` refused each of 13 faults that were planted in
  `begin_second_call` to break such claims.

### For the owner to decide
These add to the eight above. The reports are the small caller's, with members 1 to 5 present, and
member 1's motion seconded as question 1.

1. **Silence can block a motion that a no would let through.** In the ticket's case 2, members 4 and
   5 stand aside, and members 1 and 2 vote yes. If member 3 votes no, the motion is adopted. If
   member 3 stays silent, `close 1` is refused for too few ballots, and the chair can only wait or
   cancel. So whenever the voters just make the quorum, each has a veto, and standing aside brings
   that about even with everyone present. Should rule 8's count go down when members stand aside?
2. **One member can hold up the debate, with nobody's support.** After `raise 3 1`, member 4 sends
   `postponement 4 1`, and `floor 3 1` is refused. The chair drops it for want of a second, and member
   4 moves it again before member 3 is called. A closure does the same, as does an amendment that
   changes nothing (`amend 4 1 2026|2026`). These cost no turn and have no limit, so only the server
   can stop them, which README.md doesn't tell it to do. Should there be a limit?
3. **A speaker whose connection drops counts as heard.** After `raise 3 1`, `floor 3 1`, `leave 3` and
   `arrive 3`, next is to vote, though member 3 may not have said a word. A new hand of theirs goes
   behind those who haven't spoken, and after a second drop it's refused. The chair can't give the
   turn back. Should they be able to?
4. **A vote can be canceled once its result is known.** All five ballots are in, 2 for and 3 against,
   and next is to close the vote. `cancel 1` is accepted and returns no tally. Two opponents leave,
   and vote 2 adopts the motion by 2 to 1. Should canceling be refused when no ballot is missing?
5. **The bylaws may make a special motion easier to adopt.** This one needs other bylaws. With the two
   majorities swapped by mistake (ordinary: 2/3 of those present; special: over half of the votes
   cast), `new` accepts them. A vote of 3 to 2 then rejects an ordinary motion, but adopts it after
   `mark_special`. Should such bylaws be refused?
6. **More reports than `resume` aren't safe to repeat.** A late copy of `move` after its motion is
   adopted, or of `amend` after its amendment is rejected, puts it before the assembly again. If a
   speaker has raised their hand again and is next, a late copy of `floor` spends their second turn.
   README.md warns only of `resume` and `postpone_without_quorum`. Should it tell the server to
   filter out all repeats?
7. **The small caller can't amend a passage that has a `|` in it.** On "Plan A|B",
   `amend 2 1 A|B|C` replaces just "A", and would give "Plan B|C|B". The preview shows that, and the
   library itself isn't affected, but README.md calls this caller the code to start from.
