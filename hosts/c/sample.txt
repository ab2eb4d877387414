> arrive 1
next: a motion
> arrive 2
next: a motion
> arrive 2
next: a motion
> move 1 Destinar el 10% del excedente a capacitación
question 1
next: 1 more to second
> second 2 1
next: 1 more for a quorum
> raise 1 1
next: call member 1
> floor 1 1
speech 1
next: hear member 1
> done 1
next: 1 more for a quorum
> raise 1 1
next: call member 1
> raise 2 1
next: call member 2
> floor 2 1
speech 2
next: hear member 2
> done 1
refused: that speech isn't in progress
next: hear member 2
> amend 2 1 10%|15%
question 2
if adopted: Destinar el 15% del excedente a capacitación
next: 1 more to second
> second 1 2
next: 1 more for a quorum
> open 2
refused: too few members are present
next: 1 more for a quorum
> arrive 3
next: vote on question 2
> open 1
refused: that isn't the pending question
next: vote on question 2
> open 2
vote 1
next: ballots for vote 1
> yes 2 1
next: ballots for vote 1
> yes 2 1
refused: that member has already voted
next: ballots for vote 1
> yes 3 1
next: ballots for vote 1
> no 1 1
next: close vote 1
> close 1
adopted: 15%
yes 2, no 1, abstained 0, silent 0
next: call member 1
> closure 3 1
question 3
next: 1 more to second
> second 2 3
next: vote on question 3
> open 3
vote 2
next: ballots for vote 2
> yes 2 2
next: ballots for vote 2
> yes 3 2
next: ballots for vote 2
> close 2
refused: the vote has fewer ballots than its quorum
next: ballots for vote 2
> needed
ballots needed: 1
next: ballots for vote 2
> abstain 1 2
next: close vote 2
> close 2
adopted: closing debate
yes 2, no 0, abstained 1, silent 0
next: vote on question 1
> needed
no vote is open
next: vote on question 1
> open 1
vote 3
next: ballots for vote 3
> abstain 1 3
next: ballots for vote 3
> yes 2 3
next: ballots for vote 3
> yes 3 3
next: close vote 3
> close 3
adopted: Destinar el 15% del excedente a capacitación
yes 2, no 0, abstained 1, silent 0
next: a motion
> move 1 Comprar dos notebooks
question 4
next: 1 more to second
> second 2 4
next: vote on question 4
> raise 2 4
next: call member 2
> withdraw 1 4
refused: members are waiting to speak
next: call member 2
> closure 3 4
question 5
next: 1 more to second
> second 1 5
next: vote on question 5
> leave 3
next: 1 more for a quorum
> drop 5
next: call member 2
> arrive 3
next: call member 2
> arrive 4
next: call member 2
> special 5
refused: that isn't the motion before the assembly
next: call member 2
> special 4
next: call member 2
> lower 2 4
next: vote on question 4
> open 4
vote 4
next: ballots for vote 4
> yes 1 4
next: ballots for vote 4
> yes 2 4
next: ballots for vote 4
> no 3 4
next: ballots for vote 4
> close 4
rejected: Comprar dos notebooks
yes 2, no 1, abstained 0, silent 1
next: a motion
> postponed
nothing is postponed
next: a motion
> move 1 Alquilar dos oficinas
question 6
next: 1 more to second
> second 2 6
next: vote on question 6
> amend 2 6 dos|tres
question 7
if adopted: Alquilar tres oficinas
next: 1 more to second
> second 1 7
next: vote on question 7
> raise 4 7
next: call member 4
> postponement 3 7
question 8
if adopted: question 6 is postponed
next: 1 more to second
> second 2 8
next: vote on question 8
> open 8
vote 5
next: ballots for vote 5
> yes 2 5
next: ballots for vote 5
> yes 3 5
next: ballots for vote 5
> no 4 5
next: ballots for vote 5
> close 5
adopted: postponing question 6
yes 2, no 1, abstained 0, silent 1
next: a motion
> postponed
postponed by vote
  question 6, motion: Alquilar dos oficinas
  question 7, amendment: tres
next: a motion
> resume 7
refused: that isn't a postponed motion
next: a motion
> resume 6
next: call member 4
> leave 4
next: vote on question 7
> postpone 7
refused: with the quorum present, only a vote postpones a motion
next: vote on question 7
> leave 3
next: 1 more for a quorum
> postpone 7
next: a motion
> postponed
postponed for want of a quorum
  question 6, motion: Alquilar dos oficinas
  question 7, amendment: tres
next: a motion
> arrive 4
next: resume question 6
> move 4 Pintar la oficina
refused: a motion that was postponed for want of a quorum has to be resumed first
next: resume question 6
> resume 6
next: call member 4
> stand-aside 4 7
refused: that isn't the motion before the assembly
next: call member 4
> stand-aside 4 6
next: call member 4
> is-aside 4
stands aside: yes
next: call member 4
> is-aside 2
stands aside: no
next: call member 4
> floor 4 7
speech 3
next: hear member 4
> done 3
next: 1 more who may vote
> open 7
refused: without those who stand aside, there are fewer voters than the quorum
next: 1 more who may vote
> arrive 5
next: vote on question 7
> open 7
vote 6
next: ballots for vote 6
> yes 4 6
refused: that member stands aside from this motion and its amendments
next: ballots for vote 6
> yes 1 6
next: ballots for vote 6
> yes 2 6
next: ballots for vote 6
> no 5 6
next: close vote 6
> cancel 6
refused: the vote has enough ballots, and no missing one could change its outcome
next: close vote 6
> close 6
adopted: tres
yes 2, no 1, abstained 0, silent 0
next: vote on question 6
> stand-aside 1 6
next: 1 more who may vote
> stand-aside 2 6
next: 2 more who may vote
> drop 6
refused: the question has the seconds that it needs
next: 2 more who may vote
> stand-aside 3 6
next: drop question 6
> drop 6
next: a motion
