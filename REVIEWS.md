# Reviews

## 2027-01-07, at 28ac6a0

**No bug found.**

### What was tried
- 900,000 random reports from C, under memory sanitizers, against a new model written for this
  review. Every answer matched, as did the chair's screen after each report. The reasons for
  refusals weren't compared. The meetings had 1 to 40 members, repeats on the roll, ids and
  majorities at the limits of 64 bits, stale ids, stray ballots and offsets, and bad UTF-8.
- Each Unicode character as a whole motion. Whitespace and control characters are all refused. A few
  others that may show as nothing, such as the empty Braille cell U+2800, are accepted.
- Size: 10,000 members who all speak, half of whom stand aside (about 2 s in all), amendments 5,000
  deep (0.8 s), 30,000 postponed motions (0.6 s), and finding 2 MiB in 4 MiB of repeating text
  (0.02 s).
- The gaps that README.md and NOTES.md name, through the small caller.

### For the owner to decide
Each of these may be what you want, but could hurt a member. The worst is first. The reports are the
small caller's, with members 1 to 5 present.

1. **A ballot on an amendment stands, though its member stands aside afterward.** After
   `move 1 Pagar 100 al consejo`, member 5 moves to replace "100" with "900". That's adopted 3 to 2,
   with member 5's yes. `stand-aside 5 1` is then accepted with no warning, and the assembly goes on
   to adopt "Pagar 900 al consejo". Without that ballot, the amendment would have been rejected.
   Rule 15 says "never has a ballot counted on that motion or its amendments", but the ticket gives
   no way to refuse this report or to undo a decision. Does the rule apply only from the report on?
   If not, should the server be told, or the amendment be voted on again?
2. **Those who stand aside can hold up all other business.** This goes further than the open question
   in NOTES.md. Members 1 to 4 stand aside from member 1's seconded motion, so next is to wait for
   voters, even after `second-call`. Members 1 to 3 vote down a postponement. `drop`, `postpone` and
   any new motion are refused. If the quorum is lost, the chair can postpone the motion, but it has to
   be resumed first as soon as the quorum is back. Once a closure on it is adopted, even its mover
   can't withdraw it. Should the chair have a way out?
3. **A mover can shed their standing aside, and their used turns.** Member 5 moves "Aprobar mis
   cuentas", stands aside, and uses both turns. After `withdraw 5 1`, they move the same words again,
   and get a second. They may now speak again, and their yes is accepted. README.md leaves it to the
   server to report the standing aside again. Is that enough?
4. **A vote can be closed while the missing ballots could still change it.** `yes 1 1`, `yes 2 1`,
   `no 3 1` and `close 1` adopt a motion with two members silent, and `no 4 1` is then refused. Only
   the server's clock prevents that.
5. **A dropped connection can cost a member both their turn and their vote.** After `raise 3 1`,
   `leave 3`, `open 1` and `arrive 3`, member 3 hasn't been heard and their ballot is refused. The
   only remedy is to cancel the vote, and `next` gives no hint of it.
6. **A repeated `resume` can undo a later vote to postpone.** The chair postpones question 1 for want
   of a quorum and resumes it, and the members then vote to postpone it. A late copy of that
   `resume 1` is accepted, and next is to vote on the motion.
7. **A passage may be part of a word.** On "Pagar a todos", `amend 2 1 dos|tres` is accepted, and
   would give "Pagar a totres". Members see that only if the server shows `wording_if_adopted`.
8. **An amendment can't make a motion special by itself.** "Estudiar la fusión" is amended to
   "Aprobar la fusión", and its vote opens as an ordinary one unless the server calls `mark_special`
   first. Once it's open, the vote has to be canceled to mend that.
