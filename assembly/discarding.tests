// ---- Withdrawing ----

test "only the mover withdraws a motion" {
  var assembly = full_house()
  motion = assembly.move(1, "Comprar")
  expect assembly.withdraw(2, motion) fails :not_the_mover
  assembly.withdraw(1, motion)
  expect assembly.next() == :await_motion
}

test "a seconded motion isn't withdrawn while another member is there and waiting to speak" {
  var assembly = seconded_motion()
  for member in [1, 3] { assembly.raise_hand(member, 1) }
  if each(false, true) { _ = assembly.give_floor(1, 1) }
  expect assembly.withdraw(1, 1) fails :speakers_waiting
  assembly.leave(3)
  assembly.withdraw(1, 1)

  expect assembly.move(1, "Comprar dos notebooks") == 2
  assembly.raise_hand(4, 2)
  assembly.withdraw(1, 2)
  expect assembly.next() == :await_motion
}

test "a closure can be withdrawn, but not a question that one has been adopted on" {
  var assembly = seconded_motion()
  withdrawn = assembly.move_closure(2, 1)
  assembly.second(4, withdrawn)
  assembly.withdraw(2, withdrawn)
  closure = assembly.move_closure(2, 1)
  assembly.second(4, closure)
  expect assembly.decide(closure, yeses: five_members).is_adopted
  expect assembly.withdraw(1, 1) fails :closure_adopted
  expect assembly.next() == :open_vote(1)
}

test "a closure that's rejected, or is on an amendment, doesn't stop the motion's withdrawal" {
  var assembly = full_house()
  motion = assembly.move(1, "Comprar dos")
  _ = assembly.decide(assembly.move_closure(1, motion), noes: five_members)
  amendment = assembly.propose(2, motion, "dos", "tres")
  _ = assembly.decide(assembly.move_closure(1, amendment), yeses: five_members)
  expect assembly.withdraw(2, amendment) fails :closure_adopted
  _ = assembly.decide(amendment, noes: five_members)
  assembly.withdraw(1, motion)
}

// ---- Dropping a closure or a postponement ----

test "the chair may drop a seconded closure only while it can't be voted on" {
  var assembly = seconded_motion()
  for member in [4, 5] { assembly.leave(member) }
  assembly.raise_hand(1, 1)
  expect assembly.move_closure(3, 1) == 2
  assembly.second(2, 2)
  expect assembly.drop_question(2) fails :already_seconded
  vote = assembly.open_vote(2)
  assembly.leave(3)
  expect assembly.drop_question(2) fails :vote_in_progress
  assembly.cancel_vote(vote)
  expect assembly.next() == :await_quorum(1)
  assembly.drop_question(2)
  expect assembly.next() == :give_floor(1)
  expect assembly.drop_question(1) fails :already_seconded
}

test "a dropped closure leaves the hands and turns as they were, unless the second call saves it" {
  var assembly = seconded_motion()
  assembly.speak(1, 1)
  for member in [1, 2] { assembly.raise_hand(member, 1) }
  closure = assembly.move_closure(3, 1)
  assembly.second(2, closure)
  for member in 3..=5 { assembly.leave(member) }
  var second_call = copy assembly
  assembly.drop_question(closure)
  expect assembly.speakers() == [2, 1]
  second_call.begin_second_call()
  expect second_call.drop_question(closure) fails :already_seconded
}

test "the chair drops a postponement that can't be voted on, and only then may postpone" {
  var assembly = seconded_motion()
  expect assembly.move_postponement(3, 1) == 2
  assembly.second(2, 2)
  expect assembly.drop_question(2) fails :already_seconded
  for member in 3..=5 { assembly.leave(member) }
  expect assembly.postpone_without_quorum(1) fails :not_pending
  expect assembly.postpone_without_quorum(2) fails :not_postponable
  assembly.drop_question(2)
  expect assembly.next() == :await_quorum(1)
  assembly.postpone_without_quorum(1)
  expect assembly.listed() == [(:for_want_of_quorum, [1])]
}

// ---- Dropping what the roll can't decide ----

test "the chair drops a motion that the roll can't decide, even after an adopted closure" {
  var assembly = seconded_motion(accounts)
  for member in 1..=4 { assembly.stand_aside(member, 1) }
  expect assembly.next() == :drop_question(1)
  expect assembly.move_closure(1, 1) == 2
  assembly.second(2, 2)
  expect assembly.decide(2, yeses: [1, 2, 3, 4]).is_adopted
  expect assembly.next() == :drop_question(1)
  expect assembly.withdraw(1, 1) fails :closure_adopted
  expect assembly.postpone_without_quorum(1) fails :quorum_present
  assembly.drop_question(1)
  expect assembly.next() == :await_motion
}

test "a motion that no second call could save is dropped after its amendment and its speakers" {
  var assembly = seconded_motion(accounts)
  assembly.second(1, assembly.propose(2, 1, "2026", "2025"))
  for member in 1..=3 { assembly.stand_aside(member, 1) }
  expect assembly.next() == :await_voters(1)
  expect assembly.drop_question(2) fails :already_seconded
  assembly.stand_aside(4, 1)
  expect assembly.next() == :drop_question(2)

  assembly.raise_hand(5, 1)
  expect assembly.drop_question(1) fails :not_pending
  assembly.drop_question(2)
  expect assembly.next() == :give_floor(5)
  expect assembly.drop_question(1) fails :already_seconded
  speech = assembly.give_floor(5, 1)
  expect assembly.drop_question(1) fails :floor_taken
  assembly.end_speech(speech)
  assembly.drop_question(1)
}

test "a mover's standing aside counts like anyone else's, even after an adopted closure" {
  var assembly = seconded_motion(accounts)
  for member in 3..=5 { assembly.stand_aside(member, 1) }
  expect assembly.move_closure(2, 1) == 2
  assembly.second(3, 2)
  expect assembly.decide(2, yeses: [1, 2, 3, 4]).is_adopted
  expect assembly.next() == :await_voters(1)
  expect assembly.drop_question(1) fails :already_seconded
  assembly.stand_aside(1, 1)
  expect assembly.next() == :drop_question(1)
  assembly.drop_question(1)
}

test "the chair may drop a seconded motion just if no attendance and no second call would allow a vote" {
  quorum = each(1..=5)
  lower = each(0..=quorum)
  second_call_quorum: Int? = if lower == 0 { none } else { lower }
  var assembly = full_house(Bylaws { ..usual, quorum, second_call_quorum })
  motion = assembly.move(1, accounts)
  for member in 1..=each(0..=5) { assembly.stand_aside(member, motion) }
  var at_best = copy assembly
  if lower > 0 { at_best.begin_second_call() }
  is_decidable = at_best.next() == :open_vote(motion)

  for member in five_members.filter(_ => each(false, true)) { assembly.leave(member) }
  if is_decidable or assembly.present_count() < quorum {
    expect assembly.drop_question(motion) fails :already_seconded
  } else {
    expect assembly.next() == :drop_question(motion)
    assembly.drop_question(motion)
  }
}

// ---- The limit on unseconded questions ----

test "after two unseconded questions, a member can't keep the next speaker waiting with a third" {
  var assembly = seconded_motion(accounts)
  assembly.raise_hand(3, 1)
  expect assembly.move_postponement(4, 1) == 2
  assembly.drop_question(2)
  expect assembly.move_closure(4, 1) == 3
  assembly.withdraw(4, 3)
  expect assembly.move_postponement(4, 1) fails :too_many_unseconded
  expect assembly.move_closure(4, 1) fails :too_many_unseconded
  expect assembly.propose(4, 1, "2026", "2025") fails :too_many_unseconded
  expect assembly.next() == :give_floor(3)

  expect assembly.propose(5, 1, "2026", "2025") == 4
  assembly.second(4, 4)
  expect assembly.move_closure(4, 4) == 5
}

test "only unseconded questions count against a mover, and they last through leaving and postponing" {
  var assembly = seconded_motion(accounts)
  for closure in [2, 3] {
    expect assembly.move_closure(4, 1) == closure
    assembly.second(5, closure)
    expect not assembly.decide(closure, noes: [1, 2, 3]).is_adopted
  }

  for closure in [4, 5] {
    expect assembly.move_closure(4, 1) == closure
    assembly.drop_question(closure)
  }

  expect assembly.move_postponement(5, 1) == 6
  assembly.second(4, 6)
  expect assembly.decide(6, yeses: [3, 4, 5]).is_adopted
  assembly.leave(4)
  assembly.arrive(4)
  assembly.resume(1)
  expect assembly.move_closure(4, 1) fails :too_many_unseconded
  assembly.raise_hand(4, 1)
}

test "a postponement with too few seconds counts against its mover on the pending amendment alone" {
  var assembly = full_house(Bylaws { ..usual, seconds_needed: 2 })
  motion = assembly.move(1, accounts)
  for member in [3, 5] { assembly.second(member, motion) }
  amendment = assembly.propose(2, motion, "2026", "2025")
  for member in [3, 5] { assembly.second(member, amendment) }
  for _ in 0..2 {
    postponement = assembly.move_postponement(4, amendment)
    assembly.second(5, postponement)
    assembly.drop_question(postponement)
  }

  expect assembly.move_postponement(4, amendment) fails :too_many_unseconded
  expect assembly.decide(amendment, yeses: five_members).is_adopted
  _ = assembly.move_postponement(4, motion)
}

test "a count of unseconded questions outlasts a change of wording, and costs no turn or vote" {
  var assembly = seconded_motion(accounts)
  for _ in 0..2 { assembly.withdraw(2, assembly.propose(2, 1, "2026", "2024")) }
  amendment = assembly.propose(5, 1, "2026", "2025")
  assembly.second(2, amendment)
  expect assembly.decide(amendment, yeses: five_members).is_adopted
  expect assembly.propose(2, 1, "2025", "2024") fails :too_many_unseconded
  assembly.speak(2, 1)
  expect assembly.decide(1, yeses: five_members).tally.yes == 5
}

test "a main motion that goes without its seconds doesn't count against its mover" {
  var assembly = full_house(small_caller)
  for motion in [1, 2] {
    expect assembly.move(4, "Pintar la oficina") == motion
    assembly.drop_question(motion)
  }

  expect assembly.move(4, "Pintar la oficina") == 3
  assembly.second(2, 3)
  expect assembly.move_closure(4, 3) == 4
}

test "nothing counts against a mover under bylaws that need no seconds" {
  var assembly = full_house(Bylaws { ..small_caller, seconds_needed: 0 })
  assembly.second(2, assembly.move(1, accounts))
  for closure in [2, 3] {
    expect assembly.move_closure(4, 1) == closure
    assembly.withdraw(4, closure)
  }

  expect assembly.move_closure(4, 1) == 4
  expect assembly.next() == :open_vote(4)
}
