# Assembly Chair's Assistant

A library for a cooperative's C meeting server. It keeps the stack of motions, amendments and
speakers, applies adopted amendments to the wording, and tells the chair what's in order next. The
server keeps the connections, the clock and the minutes.

## Build it and try it

    stet release chair.stet --lib c -o out
    cc -O2 -iquote out hosts/c/meeting.c out/chair_rt.c out/libchair.a -pthread -o out/meeting
    sed -n 's/^> //p' hosts/c/sample.txt | out/meeting

That plays [a short meeting](hosts/c/sample.txt) through [the small caller](hosts/c/meeting.c),
which is the code to start from. Run `out/meeting` alone to type your own reports.

## Calling it

Make an assembly from the bylaws and the roll. Report each event, and then ask `next` what's in
order. A report that's out of order comes back with a `chair_Refusal`. Each name below begins with
`chair_Assembly_`, and out/chair.h describes them all.

| For | Call |
|-|-|
| Starting | `new` |
| Attendance | `arrive`, `leave`, `begin_second_call` |
| Questions | `move`, `find_passage` and `amend`, `move_closure`, `second`, `withdraw`, `drop_unseconded` |
| Speakers | `raise_hand`, `lower_hand`, `give_floor`, `end_speech` |
| Votes | `open_vote`, `cast`, `close_vote`, `cancel_vote` |
| The chair's screen | `next`, `speakers`, `pending`, `wording_if_adopted`, `depth`, `question_at`, `is_present`, `present_count`, `quorum` |

The bylaws set the quorum, a lower one for a second call, the seconds that a question needs, the
turns for each speaker, how deep amendments go, and the majorities for ordinary motions, special
motions and closing debate. [NOTES.md](NOTES.md) has the finer rules of procedure.

The server has to:
- Know who's sending each report, and let only the chair give the floor, drop a question, or open,
  close or cancel a vote. The library doesn't know who the chair is.
- Hold a lock around each call, if threads share an assembly.
- Free each assembly, question, decision, text and list that it gets, with its `chair_drop_` function.
- Pass only the header's constants for an enum, since any other value aborts the process, as running
  out of memory does. Bad ids, offsets and UTF-8 are refused.
- Log the accepted reports, if a meeting must survive a restart. The library saves nothing, but the
  same reports in the same order give the same state and ids.

## What's proved

For any bylaws that are accepted, and any order of reports:
- **Amendments first.** An amendment lies directly above the question that it changes, and only the
  top question can be voted on, withdrawn or dropped.
- **Quorum.** A vote opens only with the quorum present, and exactly when `next` says that it should.
- **Counted once.** Only members on the roll are present, and arriving twice adds nothing. Each
  member who was present when a vote opened can cast one ballot, and the tally counts just those.
- **New voices first.** Nobody gets the floor again while a present member's hand is up for a first
  turn on that question. No vote opens while a present member's hand is up on it.
- **Faithful wording.** A question has the words that it was moved with, until an adopted amendment
  replaces exactly its passage.
- **Majority.** A tally is compared with the required share exactly, and nothing is adopted without
  more yeses than noes. Which of the three majorities applies is only tested.
- **Harmless refusals.** A refused report changes nothing.

## What's only tested

The rest of the procedure is tested by examples, and against a plain model in long random meetings:
seconds, who may withdraw, closing debate, the limit on turns, hands keeping their places, the
`speakers` list, and ids and revisions never being reused. Examples cover the checks on the bylaws
and the refusal of ambiguous passages. The C tests run with memory sanitizers, and include 3,000
members, a motion of 1 MiB and ballots from several threads.
