// Returns the members who stand aside from the motion on the stack.
fn Assembly.members_aside(self) -> List<Member> {
  five_members.filter(member => @is_standing_aside(member))
}

// ---- The report ----

test "a member stands aside from just the motion that's named, and keeps it through a postponement" {
  var assembly = seconded_motion(accounts)
  assembly.second(1, assembly.propose(2, 1, "2026", "2025"))
  expect assembly.stand_aside(5, each(0, 2, 3)) fails :not_the_motion
  assembly.stand_aside(5, 1)
  assembly.vote_to_postpone(2)
  expect assembly.stand_aside(4, 1) fails :not_the_motion
  expect assembly.members_aside() == []

  expect assembly.move(1, "Pintar la oficina") == 4 and assembly.members_aside() == []
  assembly.stand_aside(4, 4)
  assembly.withdraw(1, 4)
  assembly.resume(1)
  expect assembly.members_aside() == [5]
}

test "a speaker or an absent member may stand aside, and a guest may not" {
  var assembly = seconded_motion(accounts)
  assembly.raise_hand(3, 1)
  expect assembly.give_floor(3, 1) == 1
  assembly.stand_aside(3, 1)
  expect assembly.next() == :hear_speaker(3)
  assembly.leave(5)
  assembly.stand_aside(5, 1)
  expect assembly.stand_aside(9, 1) fails :not_a_member
  assembly.end_speech(1)
  assembly.arrive(5)
  vote = assembly.open_vote(1)
  for member in [3, 5] {
    expect assembly.cast(member, vote, yes) fails :standing_aside
  }

  assembly.cast_all([1, 2, 4], vote, yes)
  expect assembly.next() == :close_vote(vote)
}

test "nobody stands aside during any vote, even as a repeat" {
  var assembly = seconded_motion(accounts)
  assembly.stand_aside(5, 1)
  assembly.second(2, assembly.move_closure(3, 1))
  _ = assembly.open_vote(2)
  expect assembly.stand_aside(each(4, 5), 1) fails :vote_in_progress
  expect assembly.members_aside() == [5]
}

test "a member who has voted can stand aside only once that vote is canceled" {
  var assembly = seconded_motion(accounts)
  expect assembly.open_vote(1) == 1
  assembly.cast(5, 1, yes)
  for member in [5, 4] {
    expect assembly.stand_aside(member, 1) fails :vote_in_progress
  }

  assembly.cancel_vote(1)
  assembly.stand_aside(5, 1)
  expect assembly.open_vote(1) == 2
  expect assembly.cast(5, 2, yes) fails :standing_aside
  assembly.cast_all([1, 2], 2, yes)
  assembly.cast(3, 2, no)
  decision = assembly.close_vote(2)
  expect decision.is_adopted and decision.tally == Tally { yes: 2, no: 1, abstained: 0, silent: 1 }
}

// ---- The votes that it covers ----

test "a member who stands aside has no ballot, and the vote doesn't wait for them" {
  var assembly = seconded_motion(accounts)
  for _ in 0..2 { assembly.stand_aside(5, 1) }
  expect assembly.members_aside() == [5]
  vote = assembly.open_vote(1)
  for choice in [yes, abstain] { expect assembly.cast(5, vote, choice) fails :standing_aside }
  assembly.cast_all([1, 2, 3], vote, yes)
  assembly.cast(4, vote, no)
  expect assembly.next() == :close_vote(vote)
  decision = assembly.close_vote(vote)
  expect decision.is_adopted and decision.tally == Tally { yes: 3, no: 1, abstained: 0, silent: 0 }
  expect not assembly.is_standing_aside(5)
}

test "standing aside doesn't count against a special motion, as silence does" {
  var assembly = seconded_motion(accounts)
  assembly.mark_special(1)
  var silent = copy assembly
  for member in [4, 5] { assembly.stand_aside(member, 1) }
  expect assembly.decide(1, yeses: [1, 2], noes: [3]).is_adopted
  expect not silent.decide(1, yeses: [1, 2], noes: [3]).is_adopted
}

test "standing aside covers each amendment, on which the member may still second and speak" {
  var assembly = seconded_motion(accounts)
  assembly.second(1, assembly.propose(2, 1, "2026", "2025"))
  expect assembly.stand_aside(5, 2) fails :not_the_motion
  assembly.stand_aside(5, 1)
  vote = assembly.open_vote(2)
  expect assembly.cast(5, vote, yes) fails :standing_aside
  assembly.cast_all([1, 2], vote, yes)
  assembly.cast_all([3, 4], vote, no)
  expect not assembly.close_vote(vote).is_adopted

  expect assembly.propose(3, 1, "Aprobar", "Revisar") == 3
  assembly.second(5, 3)
  assembly.speak(5, 3)
  expect assembly.cast(5, assembly.open_vote(3), yes) fails :standing_aside
}

test "a member who stands aside votes on a closure, a postponement and another motion" {
  var assembly = seconded_motion(accounts)
  assembly.stand_aside(5, 1)
  expect assembly.move_closure(5, 1) == 2
  assembly.second(2, 2)
  expect assembly.is_standing_aside(5)
  closure = assembly.decide(2, yeses: [1, 2, 5], noes: [3, 4])
  expect not closure.is_adopted
  expect closure.tally == Tally { yes: 3, no: 2, abstained: 0, silent: 0 }
  expect assembly.move_postponement(5, 1) == 3
  assembly.second(2, 3)
  expect assembly.decide(3, yeses: [1, 2, 5], noes: [3, 4]).is_adopted
  expect assembly.stand_aside(4, 1) fails :not_the_motion

  expect assembly.move(2, "Pintar la oficina") == 4
  assembly.second(1, 4)
  painting = assembly.decide(4, yeses: five_members)
  expect painting.is_adopted and painting.tally.yes == 5
  assembly.resume(1)
  vote = assembly.open_vote(1)
  expect assembly.cast(5, vote, yes) fails :standing_aside
  assembly.cast(4, vote, yes)
}

// ---- Too few voters ----

test "a vote waits for a quorum of voters, until one arrives or the second call begins" {
  var assembly = seconded_motion(accounts)
  assembly.leave(3)
  for member in [4, 5] { assembly.stand_aside(member, 1) }
  assembly.leave(5)
  expect assembly.next() == :await_voters(1)
  expect assembly.open_vote(1) fails :too_few_voters
  assembly.arrive(5)
  expect assembly.next() == :await_voters(1)
  if each(false, true) { assembly.arrive(3) } else { assembly.begin_second_call() }
  expect assembly.next() == :open_vote(1)
}

test "a motion that nobody may vote on is postponed by vote, and not by the chair" {
  var assembly = seconded_motion(accounts)
  for member in five_members { assembly.stand_aside(member, 1) }
  expect assembly.next() == :drop_question(1)
  expect assembly.postpone_without_quorum(1) fails :quorum_present
  assembly.vote_to_postpone(1)
  expect assembly.next() == :await_motion
}

test "those who stand aside count toward the quorum that brings their motion back" {
  var assembly = seconded_motion(accounts)
  for member in [2, 3] { assembly.stand_aside(member, 1) }
  for member in 3..=5 { assembly.leave(member) }
  expect assembly.next() == :await_quorum(1)
  assembly.postpone_without_quorum(1)
  assembly.arrive(3)
  expect assembly.next() == :resume(1)
  assembly.resume(1)
  expect assembly.next() == :await_voters(2)
}
