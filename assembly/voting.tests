// ---- Opening a vote, and casting ballots ----

test "a vote waits for its seconds and its quorum" {
  var assembly = Assembly(Bylaws { ..usual, seconds_needed: 1 }, five_members)
  for member in [1, 2, 2] { assembly.arrive(member) }
  motion = assembly.move(1, "Comprar")
  expect assembly.open_vote(motion) fails :needs_seconds
  assembly.second(2, motion)
  expect assembly.next() == :await_quorum(1)
  expect assembly.open_vote(motion) fails :no_quorum
  assembly.arrive(3)
  vote = assembly.open_vote(motion)
  expect assembly.next() == :await_ballots(vote)
}

test "reconnecting neither costs a member their ballot nor gives them another" {
  var assembly = full_house()
  vote = assembly.open_vote(assembly.move(1, "Comprar"))
  assembly.cast(1, vote, yes)
  for member in [1, 2] { assembly.leave(member) }
  expect assembly.cast(2, vote, no) fails :not_present
  for member in [1, 2] { assembly.arrive(member) }
  expect assembly.cast(1, vote, no) fails :already_voted
  assembly.cast(2, vote, abstain)
  assembly.cast(3, vote, abstain)
  expect assembly.close_vote(vote).tally == Tally { yes: 1, no: 0, abstained: 2, silent: 2 }
}

test "a vote doesn't wait for someone who arrives after it opened" {
  var assembly = full_house()
  assembly.leave(5)
  vote = assembly.open_vote(assembly.move(1, "Comprar"))
  assembly.arrive(5)
  expect assembly.cast(5, vote, yes) fails :arrived_late
  assembly.cast_all([1, 2, 3, 4], vote, yes)
  expect assembly.next() == :close_vote(vote)
}

// ---- Enough ballots ----

test "a vote needs as many ballots as the quorum that it opened with" {
  var assembly = seconded_motion()
  vote = assembly.open_vote(1)
  expect assembly.ballots_needed() == 3
  assembly.cast(2, vote, yes)
  for member in 2..=5 { assembly.leave(member) }
  assembly.cast(1, vote, yes)
  expect assembly.close_vote(vote) fails :too_few_ballots
  expect assembly.ballots_needed() == 1
  assembly.begin_second_call()
  expect assembly.close_vote(vote) fails :too_few_ballots
  expect assembly.ballots_needed() == 1
  assembly.arrive(3)
  assembly.cast(3, vote, abstain)
  expect assembly.ballots_needed() == 0
  decision = assembly.close_vote(vote)
  expect decision.is_adopted and decision.tally == Tally { yes: 2, no: 0, abstained: 1, silent: 2 }
}

test "a vote that opens after the second call needs only the lower quorum of ballots" {
  var assembly = seconded_motion()
  assembly.begin_second_call()
  vote = assembly.open_vote(1)
  expect assembly.ballots_needed() == 2
  assembly.cast(1, vote, no)
  expect assembly.close_vote(vote) fails :too_few_ballots
  assembly.cast(2, vote, yes)
  decision = assembly.close_vote(vote)
  expect not decision.is_adopted
  expect decision.tally == Tally { yes: 1, no: 1, abstained: 0, silent: 3 }
  expect assembly.ballots_needed() is none
}

test "a vote with enough ballots stands if the quorum is lost, but can't be taken again" {
  var assembly = full_house()
  motion = assembly.move(1, "Comprar")
  vote = assembly.open_vote(motion)
  assembly.cast_all([2, 3], vote, yes)
  assembly.cast(4, vote, no)
  for member in 2..=5 { assembly.leave(member) }
  var canceled = copy assembly
  expect assembly.close_vote(vote).is_adopted
  canceled.cancel_vote(vote)
  expect canceled.open_vote(motion) fails :no_quorum
}

// ---- Majorities ----

test "a special motion needs a larger majority than an ordinary one" {
  var assembly = full_house()
  expect not assembly.decide(assembly.move(1, "Comprar"), yeses: [1, 2], noes: [3, 4, 5]).is_adopted
  expect assembly.decide(assembly.move(1, "Comprar"), yeses: [1, 2, 3], noes: [4, 5]).is_adopted
  expect not assembly.decide(assembly.move(1, "Fusionarnos", special), yeses: [1, 2, 3], noes: [
    4, 5,
  ]).is_adopted
  expect assembly.decide(assembly.move(1, "Fusionarnos", special), yeses: [1, 2, 3, 4], noes: [
    5,
  ]).is_adopted
}

test "each kind of question needs its own majority, even after an amendment" {
  unanimous = majority.Majority { ..two_thirds_present, numerator: 3 }
  var assembly = full_house(Bylaws { ..usual, special_majority: unanimous })
  in_favor = each(2..=5)
  (yeses, noes) = (five_members[..in_favor], five_members[in_favor..])
  motion = assembly.move(1, "Fusionarnos hoy", special)
  amendment = assembly.propose(2, motion, "hoy", "mañana")
  expect assembly.decide(amendment, yeses, noes).is_adopted == (in_favor >= 3)
  expect assembly.decide(assembly.move_closure(1, motion), yeses, noes).is_adopted
    == (in_favor >= 4)
  expect assembly.decide(motion, yeses, noes).is_adopted == (in_favor == 5)
}

// ---- Canceling ----

test "no ballot of a canceled vote reaches the next one" {
  var assembly = full_house()
  motion = assembly.move(1, "Comprar")
  canceled = assembly.open_vote(motion)
  assembly.cast(1, canceled, yes)
  expect assembly.withdraw(1, motion) fails :vote_in_progress
  assembly.cancel_vote(canceled)
  vote = assembly.open_vote(motion)
  expect assembly.cast(2, canceled, yes) fails :vote_not_open
  expect assembly.close_vote(canceled) fails :vote_not_open
  assembly.cast_all([3, 4, 5], vote, no)
  expect assembly.close_vote(vote).tally == Tally { yes: 0, no: 3, abstained: 0, silent: 2 }
}

test "a vote can be canceled while it's short of ballots, or those who left could still turn it" {
  var assembly = seconded_motion(accounts)
  expect assembly.open_vote(1) == 1
  assembly.cast_all([1, 2], 1, yes)
  assembly.cast(3, 1, no)
  for member in [4, 5] { assembly.leave(member) }
  assembly.cancel_vote(1)

  for member in [4, 5] { assembly.arrive(member) }
  assembly.mark_special(1)
  expect assembly.open_vote(1) == 2
  assembly.cast_all([4, 5], 2, no)
  assembly.cancel_vote(2)

  expect assembly.open_vote(1) == 3
  assembly.cast_all([4, 5], 3, no)
  assembly.cast(1, 3, yes)
  expect assembly.cancel_vote(3) fails :outcome_certain
}

test "a vote that's lost can't be canceled and taken again" {
  var assembly = seconded_motion(accounts)
  expect assembly.open_vote(1) == 1
  assembly.cast_all([3, 4, 5], 1, no)
  expect assembly.cancel_vote(1) fails :outcome_certain
  assembly.cast_all([1, 2], 1, yes)
  expect assembly.cancel_vote(1) fails :outcome_certain
  decision = assembly.close_vote(1)
  expect not decision.is_adopted
  expect decision.tally == Tally { yes: 2, no: 3, abstained: 0, silent: 0 }
}

test "a vote that's won can't be canceled, even once the quorum is lost" {
  var assembly = full_house()
  vote = assembly.open_vote(assembly.move(1, "Comprar"))
  assembly.cast_all([2, 3, 4], vote, yes)
  for member in 2..=5 { assembly.leave(member) }
  expect assembly.cancel_vote(vote) fails :outcome_certain
  expect assembly.close_vote(vote).is_adopted
}

test "a vote with only abstentions can be canceled until the last ballot is in" {
  var assembly = seconded_motion(accounts)
  expect assembly.open_vote(1) == 1
  assembly.cast_all([1, 2, 3, 4], 1, abstain)
  assembly.cancel_vote(1)

  expect assembly.open_vote(1) == 2
  assembly.cast_all(five_members, 2, abstain)
  expect assembly.cancel_vote(2) fails :outcome_certain
  decision = assembly.close_vote(2)
  expect not decision.is_adopted
  expect decision.tally == Tally { yes: 0, no: 0, abstained: 5, silent: 0 }
}

test "the same ballots may leave a postponement in doubt, and a closure certain to fail" {
  var assembly = seconded_motion(accounts)
  expect assembly.move_postponement(3, 1) == 2
  assembly.second(2, 2)
  expect assembly.open_vote(2) == 1
  assembly.cast(3, 1, yes)
  assembly.cast_all([4, 5], 1, no)
  assembly.cancel_vote(1)
  assembly.withdraw(3, 2)

  expect assembly.move_closure(3, 1) == 3
  assembly.second(2, 3)
  expect assembly.open_vote(3) == 2
  assembly.cast(3, 2, yes)
  assembly.cast_all([4, 5], 2, no)
  expect assembly.cancel_vote(2) fails :outcome_certain
}
