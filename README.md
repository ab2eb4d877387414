# Assembly Chair's Assistant

This library keeps the order of business in a cooperative's assembly. A meeting server, written in
C, reports who arrives, who wants to speak, what's proposed and how members vote. The library keeps
the stack of motions, amendments and speakers, applies adopted amendments to the wording, and tells
the chair what's in order next. The server keeps the connections, the clock and the minutes.

## How a meeting goes

The *roll* lists the members, and the *bylaws* are the assembly's settings. Both are fixed when it
begins. A vote needs a *quorum*, which is the number of members who must be present. The bylaws may
allow a lower one after a *second call*.

A *question* is anything that the assembly is asked to decide. There are four kinds:
- A *motion* is a proposal, such as to buy two notebooks. It's *ordinary*, or it's *special*, as a
  merger is, and then needs the bylaws' special majority.
- An *amendment* would replace a *passage* of a motion's wording, or of another amendment's.
- A *closure* would end the debate on a motion or an amendment, and go to its vote.
- A *postponement* would put a motion and its amendments on a list, until the chair *resumes* it.
  When the quorum is missing, the chair may postpone a motion without a vote.

The member who proposes a question is its *mover*. It's debated, amended or voted on only once
enough other members *second* it. Unsettled questions lie in a stack, with the motion at the bottom.
The one on top is *pending*, and has to be settled first. It may also end without a vote, if its
mover *withdraws* it or the chair *drops* it.

Members raise a hand to speak on a question, and the chair gives them the *floor* in turn. A member
with an interest in a motion may *stand aside* from it. A vote's *voters* are the members who are
present when it opens, apart from any who stand aside from it.

## Build it and try it

These commands build the library and [the small caller](hosts/c/meeting.c), which stands in for the
server and is the code to start from. Its bylaws have members 1 to 5, a quorum of 3 and one second.

```sh
stet release chair.stet --lib c -o out
cc -O2 -iquote out hosts/c/meeting.c out/chair_rt.c out/libchair.a -pthread -o out/meeting
```

In this meeting, member 1 moves to buy two notebooks, and member 2 amends that to three. A report
gives the member's number first, and then the question's or the vote's.

```sh
printf '%s\n' 'arrive 1' 'arrive 2' 'arrive 3' \
  'move 1 Comprar dos notebooks' 'second 2 1' \
  'amend 2 1 dos|tres' 'second 3 2' \
  'open 2' 'no 1 1' 'yes 2 1' 'yes 3 1' 'close 1' \
  'open 1' 'yes 1 2' 'yes 2 2' 'yes 3 2' 'close 2' | out/meeting
```

The caller repeats each report after a `>`, and then prints the answer and what's in order next.

```text
> arrive 1
next: a motion
> arrive 2
next: a motion
> arrive 3
next: a motion
> move 1 Comprar dos notebooks
question 1
next: 1 more to second
> second 2 1
next: vote on question 1
> amend 2 1 dos|tres
question 2
if adopted: Comprar tres notebooks
next: 1 more to second
> second 3 2
next: vote on question 2
> open 2
vote 1
next: ballots for vote 1
> no 1 1
next: ballots for vote 1
> yes 2 1
next: ballots for vote 1
> yes 3 1
next: close vote 1
> close 1
adopted: tres
yes 2, no 1, abstained 0, silent 0
next: vote on question 1
> open 1
vote 2
next: ballots for vote 2
> yes 1 2
next: ballots for vote 2
> yes 2 2
next: ballots for vote 2
> yes 3 2
next: close vote 2
> close 2
adopted: Comprar tres notebooks
yes 3, no 0, abstained 0, silent 0
next: a motion
```

Run `out/meeting` alone to type your own reports, which are listed at the top of its source.
[A longer meeting](hosts/c/sample.txt) also has speakers, closures, postponements and refusals. The
small caller's `amend` takes just one bar, so neither the old words nor the new can have one. A line
with more gets "can't read that line". The library has no such limit.

## Calling it

Make an assembly from the bylaws and the roll. Report each event, and then ask `next` what's in
order. A report that's out of order comes back with a `chair_Refusal`. Each name below begins with
`chair_Assembly_`, and out/chair.h describes them all.

| For | Call |
|-|-|
| Starting | `new` |
| Attendance | `arrive`, `leave`, `begin_second_call` |
| Questions | `move`, `mark_special`, `find_passage` and `amend`, `move_closure`, `second`, `withdraw`, `drop_question` |
| Postponing | `move_postponement`, `postpone_without_quorum`, `resume`, `postponed_count`, `postponed_at` |
| Standing aside | `stand_aside`, `is_standing_aside` |
| Speakers | `raise_hand`, `lower_hand`, `give_floor`, `end_speech` |
| Votes | `open_vote`, `cast`, `ballots_needed`, `close_vote`, `cancel_vote` |
| The chair's screen | `next`, `speakers`, `pending`, `wording_if_adopted`, `depth`, `question_at`, `is_present`, `present_count`, `quorum` |

The bylaws set the quorum, a lower one for a second call, the seconds that a question needs, the
turns for each speaker, how deep amendments go, and the majorities for ordinary motions, special
motions and closing debate. [NOTES.md](NOTES.md) has the finer rules of procedure.

The server has to:
- Know who's sending each report, and let only the chair give the floor, drop a question, postpone
  without a quorum, resume a motion, or open, close or cancel a vote. The library doesn't know who
  the chair is.
- Filter out repeats of all reports, since a late copy is accepted if it's in order again. A second
  copy of `move`, for one, puts a motion that has been settled before the assembly again.
- Keep the time that was agreed for a postponed motion, and call `resume` then. `next` only asks for
  one that was postponed for want of a quorum.
- Decide whether a motion is ordinary or special. The library takes its word, and doesn't read the
  motion. If an amendment makes it special, call `mark_special` before the motion's vote opens.
- Decide who stands aside, and call `stand_aside` before a vote opens. It can't be undone, and has to
  be reported again if the motion is withdrawn and moved again. If it leaves fewer voters than the
  quorum, `next` is `await_voters`, and the vote doesn't open. The chair can't postpone the motion
  then, but members may vote to. If even the whole roll would be too few for the lowest quorum,
  `next` is `drop_question` instead.
- Give members time to vote. `close_vote` is accepted once a quorum of ballots is in, even if others
  have yet to vote. Cancel a vote that can't get that many. `cancel_vote` is refused once a vote
  has that many and the missing ballots couldn't change its outcome.
- Keep the number that `give_floor` returns, and pass it to `end_speech`. Any other number is
  refused, so a late report never ends another speech.
- Set any further limit on stalling. The library stops a member after two amendments, closures or
  postponements on one question have gone without their seconds. That doesn't cover the motions
  themselves, or bylaws that need no seconds.
- Hold a lock around each call, if threads share an assembly.
- Go by a wording's size, and escape it for the screen or the minutes. It's kept just as it was
  moved, with any zero bytes and control characters.
- Free each assembly, question, decision, postponed motion, text and list that it gets, with its
  `chair_drop_` function.
- Use only the header's constants for a majority's `comparison` and `base` in the bylaws, since any
  other value there aborts the process, as running out of memory does. Bad ballots, matters, ids,
  offsets and UTF-8 are refused.
- Ship out/chair.licenses.txt, since the library has some of Unicode's tables.
- Log the accepted reports, if a meeting must survive a restart. The library saves nothing, but the
  same reports in the same order give the same state and ids.

## What's proved

`stet prove` shows that these rules hold for any bylaws that are accepted, and any order of reports.
To find a rule's claims, look for its name in [chair.stet](chair.stet).

The generated out/chair.h lists the claims that begin with `every pub method` as "not proved". That
label is wrong. They're proved for each call that edits an assembly, as `stet prove --list-claims`
shows, and code that breaks one can't be released.

### Questions and their wording
- **Amendments first.** An amendment lies directly above the question that it changes, no deeper
  than the bylaws allow. Only the pending question can be voted on, withdrawn or dropped.
- **Faithful wording.** A question has the words that it was moved with, until an adopted amendment
  replaces exactly its passage, as `wording_if_adopted` showed. `find_passage` finds a text exactly
  when the pending question has those bytes in just one place, which may be inside a longer word. A
  passage that was chosen before the wording last changed is refused. A motion is never blank,
  however the votes on its amendments go.
- **Movers.** A question is in the name of the member who moved it. Only they can withdraw it, and
  they can't second it.

### Speaking
- **New voices first.** Nobody gets the floor again while a present member's hand is up for a first
  turn on that question. `speakers` lists the present members whose hands are up on the pending
  question, once each. The fewest turns on that question go first, and then the earliest hand, and
  only the first on the list can get the floor. A hand keeps its place until it's lowered or called,
  or the question or its debate ends. No vote opens on a question while someone has the floor, or a
  present member's hand is up on it.
- **Speeches.** A speech ends when the server ends it by its own number, or its speaker leaves,
  amends, moves a closure or a postponement, or withdraws. Nothing else cuts it short, and it never
  carries over to another question.

### Voting
- **Quorum.** A vote opens only with the quorum present and at least that many voters. It can be
  opened exactly when `next` says so. No question is decided on fewer ballots than the quorum that
  its vote opened with, counting abstentions. `ballots_needed` says how many are missing, and it's 0
  whenever `next` says to close a vote.
- **Counted once.** Only members on the roll are present, and arriving or seconding twice adds
  nothing. Each voter can cast one ballot, while they're present and the vote is open. The tally
  counts just those, and no ballot is changed, or lost unless the vote is canceled.
- **Majority.** A special motion needs the special majority, however it's amended, and a closure
  needs the closure majority. An ordinary motion, an amendment or a postponement needs the ordinary
  one. Nothing is rounded, and nothing is adopted without more yeses than noes. Any tally that
  reaches the special majority reaches the ordinary one. `mark_special` makes the motion special for
  good, and changes nothing else about any question. No question's majority changes during its vote.
- **Certain votes stand.** Only closing ends a vote that has enough ballots, and that would come out
  the same however its other voters voted, even those who have left. Any other vote can be canceled.
- **Standing aside.** From the time that a member stands aside, they have no ballot on that motion
  or its amendments, and are in no part of those tallies. An amendment that was decided earlier
  stands, even if their ballot decided it. Only `stand_aside` makes them stand aside, and it lasts
  as long as the motion does, even through a postponement. It ends no speech, and changes no hand or
  turn. They still count as present, may move, second and speak, and vote on a closure, a
  postponement and any other motion. Nobody stands aside from a new motion.

### Postponing
- **Postponed by vote.** While the quorum is present, a motion is postponed only by an adopted
  postponement, which names that motion. A rejected one changes nothing under it.
- **Kept whole.** A postponed motion goes to the end of the list with all of its unsettled
  amendments, and with the cause. It stays there unchanged until it's resumed, and no question is
  ever in two places. Resuming puts back just the stack that left, with the same wordings, seconds,
  hands and turns, and the rest of the list keeps its order. So its amendments are still settled
  first, and nobody gets a fresh turn. Any other report that names a postponed question is refused.
- **Coming back first.** With nothing pending and the quorum present, `next` names the earliest
  motion on the list that was postponed for want of a quorum, if there is one. No other can then be
  moved or resumed.

### Withdrawing and dropping
- **No escape by withdrawing.** Once a closure on a question is adopted, only its vote ends it,
  unless the roll can't decide it and the chair drops it. It may be postponed first. A seconded
  question can't be withdrawn or dropped while a present member other than its mover has a hand up
  on it.
- **Dropped only if hopeless.** The chair can drop a pending question that lacks its seconds. A
  seconded closure or postponement can be dropped only if the quorum is missing and no vote is open.
  A seconded motion or amendment can be dropped exactly when `next` says to. That's when its debate
  is over and the quorum is present, but the members on the roll who don't stand aside are too few
  for either quorum. `next` never says to wait for voters then. The hands and turns under a dropped
  question stay as they were.
- **No stalling alone.** An amendment, a closure or a postponement that's dropped or withdrawn
  without its seconds counts against its mover, on the question just under it. After two, they can
  move no more on that question. Nothing else adds to the count or lowers it, and it doesn't affect
  whether they may speak, second or vote.

### Every report
- **Harmless refusals.** A refused report changes nothing.
- **Fresh ids.** No question gets an earlier question's id, and the same goes for speeches and
  votes.

It's also proved that the library doesn't refuse what's in order:
- Bylaws are accepted exactly when each setting is in the range that
  [rules/bylaws.stet](rules/bylaws.stet) gives, each majority is one that a unanimous vote reaches
  and a tie doesn't, and the special one isn't found to be easier than the ordinary one.
- Each report is accepted exactly when it's in order. A `claim` at the top of its function in
  [assembly/](assembly) says when that is.
- `next` always names the step that's due, and the right number of missing seconds, members or
  voters.

## Where the proofs stop

- They say whether a report or a set of bylaws is refused, and not which reason is given.
- They cover calls that return. The process aborts if memory runs out, or if the count of
  questions, speeches, votes or revisions outgrows 64 bits.
- They tell questions apart by id. A motion that's withdrawn and moved again is a new question, on
  which nobody has spoken, nobody stands aside and debate is open.
- They don't say that every motion gets decided. One whose voters are on the roll but stay away holds
  up all other motions until it gets enough, or is withdrawn or postponed.
- They don't say that nobody can stall. A question that gets its seconds never counts against its
  mover, so there's no limit for members who second each other, or under bylaws that need no seconds.
- They take the server's word for who's present and who sent a report. They don't cover the C code,
  the passing of values to and from it, or the server's lock.

## What's only tested

- The reason that a refusal gives, by examples, and by checking in the random meetings below that
  each one is true. If several are, the library may give any of them.
- That comparing the special majority with the ordinary one refuses no more bylaws than it should.
- That `postponed_count` gives the length of the list. What `postponed_at` gives is proved.
- Calls from C. Those tests run with memory sanitizers, and include 3,000 members, a motion of
  1 MiB, 10,000 postponed motions and reports from several threads.
- That a bad value from C aborts no call but `new`. A script checks the header's list of the calls
  that can.

Long random meetings also compare the library with a plain model of the procedure. They use rolls of
1 to 6 members, and vary every setting of the bylaws.

## Working on it

[chair.stet](chair.stet) has the assembly, and the claims that hold whatever is reported. Its calls
are in [assembly/](assembly), a file for each topic, with their tests beside them. They're built on
the small types in [rules/](rules). The plain model is in [tests/model.tests](tests/model.tests),
and the tests from C are in [hosts/c/tests/](hosts/c/tests). These two commands check everything:

```sh
stet prove --thorough
stet test --thorough --scripts
```
