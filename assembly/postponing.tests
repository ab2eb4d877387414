// ---- By vote ----

test "a postponement isn't debated, and if it's rejected it may be moved again" {
  var assembly = seconded_motion()
  assembly.raise_hand(4, 1)
  expect assembly.move_postponement(3, 1) == 2
  assembly.second(2, 2)
  expect assembly.raise_hand(4, 2) fails :debate_closed
  at_the_start = Passage { question: 2, revision: 0, start: 0, end: 0 }
  expect assembly.amend(4, at_the_start, "hasta mañana") fails :debate_closed
  expect assembly.move_closure(4, 2) fails :debate_closed
  expect assembly.move_postponement(4, 2) fails :not_postponable
  vote = assembly.open_vote(2)
  assembly.cast_all([1, 2], vote, yes)
  assembly.cast_all([3, 4], vote, no)
  assembly.cast(5, vote, abstain)
  expect not assembly.close_vote(vote).is_adopted
  expect assembly.next() == :give_floor(4) and assembly.postponed_count() == 0

  expect assembly.move_postponement(3, 1) == 3
  assembly.second(2, 3)
  assembly.withdraw(3, 3)
  expect assembly.next() == :give_floor(4)
}

test "a postponement can't be moved on a closure, or on a question that lacks its seconds" {
  var assembly = seconded_motion()
  amendment = assembly.propose(2, 1, "dos", "tres")
  expect assembly.move_postponement(3, amendment) fails :needs_seconds
  assembly.second(1, amendment)
  closure = assembly.move_closure(1, amendment)
  assembly.second(2, closure)
  expect assembly.move_postponement(3, closure) fails :not_postponable
}

test "a speaker may move to postpone, and an absent member's hand keeps its place" {
  var assembly = seconded_motion()
  assembly.raise_hand(3, 1)
  expect assembly.give_floor(3, 1) == 1
  for member in [4, 5] { assembly.raise_hand(member, 1) }
  expect assembly.move_postponement(4, 1) fails :floor_taken
  expect assembly.move_postponement(3, 1) == 2
  expect assembly.end_speech(1) fails :not_speaking
  assembly.second(2, 2)
  expect assembly.decide(2, yeses: [1, 2, 3], noes: [4, 5]).is_adopted

  assembly.leave(4)
  assembly.resume(1)
  expect assembly.speakers() == [5]
  assembly.arrive(4)
  expect assembly.speakers() == [4, 5]
  expect assembly.give_floor(4, 1) == 2
}

// ---- For want of a quorum ----

test "the chair's postponing waits for an open vote, for seconds and for a speaker" {
  var assembly = seconded_motion()
  vote = assembly.open_vote(1)
  for member in 3..=5 { assembly.leave(member) }
  expect assembly.postpone_without_quorum(1) fails :vote_in_progress
  assembly.cancel_vote(vote)
  amendment = assembly.propose(2, 1, "dos", "tres")
  expect assembly.postpone_without_quorum(amendment) fails :needs_seconds
  assembly.second(1, amendment)
  for question in [1, amendment] { assembly.raise_hand(1, question) }
  speech = assembly.give_floor(1, amendment)
  expect assembly.postpone_without_quorum(amendment) fails :floor_taken
  assembly.end_speech(speech)

  assembly.postpone_without_quorum(amendment)
  expect assembly.listed() == [(:for_want_of_quorum, [1, amendment])]
  assembly.resume(1)
  assembly.withdraw(2, amendment)
  expect assembly.speakers() == [1]
}

test "a motion that was postponed for want of a quorum comes back first, but interrupts nothing" {
  var assembly = seconded_motion()
  expect assembly.postpone_without_quorum(1) fails :quorum_present
  for member in 3..=5 { assembly.leave(member) }
  assembly.raise_hand(2, 1)
  expect assembly.move_postponement(1, 1) fails :no_quorum
  expect assembly.postpone_without_quorum(1) fails :speakers_waiting
  assembly.end_speech(assembly.give_floor(2, 1))
  assembly.postpone_without_quorum(1)
  expect assembly.next() == :await_motion

  expect assembly.move(2, "Pintar la oficina") == 2
  assembly.second(1, 2)
  assembly.arrive(3)
  expect assembly.next() == :open_vote(2)
  expect assembly.decide(2, yeses: [1, 2, 3]).is_adopted
  expect assembly.next() == :resume(1)
  expect assembly.move(2, "Vender") fails :resumption_due
  assembly.resume(1)
  expect assembly.next() == :open_vote(1)
}

test "of motions postponed for want of a quorum, the earliest comes back first, if there's a quorum" {
  var assembly = seconded_motion()
  assembly.vote_to_postpone(1)
  for member in 3..=5 { assembly.leave(member) }
  for motion in [3, 4] {
    expect assembly.move(1, "Pintar la oficina") == motion
    assembly.second(2, motion)
    assembly.postpone_without_quorum(motion)
  }

  lacking = Cause.for_want_of_quorum
  expect assembly.listed() == [(:by_vote, [1]), (lacking, [3]), (lacking, [4])]
  expect assembly.next() == :await_motion
  assembly.begin_second_call()
  expect assembly.next() == :resume(3)
  expect assembly.resume(each(1, 4)) fails :resumption_due
  assembly.leave(2)
  expect assembly.next() == :await_motion
  assembly.resume(1)
  assembly.postpone_without_quorum(1)
  expect assembly.listed() == [(lacking, [3]), (lacking, [4]), (lacking, [1])]
}

test "a motion that was postponed for want of a quorum, and then by vote, no longer comes back first" {
  var assembly = seconded_motion()
  for member in 3..=5 { assembly.leave(member) }
  assembly.postpone_without_quorum(1)
  for member in 3..=5 { assembly.arrive(member) }
  assembly.resume(1)
  assembly.vote_to_postpone(1)
  expect assembly.listed() == [(:by_vote, [1])] and assembly.next() == :await_motion
}

// ---- Kept whole ----

test "postponed motions are listed in order, and no report reaches them or their amendments" {
  var assembly = seconded_motion()
  assembly.second(1, assembly.propose(2, 1, "dos", "tres"))
  assembly.vote_to_postpone(2)
  assembly.second(2, assembly.move(1, "Pintar la oficina"))
  assembly.vote_to_postpone(4)
  expect assembly.listed() == [(:by_vote, [1, 2]), (:by_vote, [4])]
  expect assembly.postponed_at(each(-1, 2)) is none

  question = each(1, 2, 4)
  passage = Passage { question, revision: 0, start: 0, end: 1 }
  if each(false, true) { assembly.second(2, assembly.move(1, "Vender")) }
  expect assembly.second(3, question) fails :not_pending
  expect assembly.amend(3, passage, "x") fails :not_pending
  expect assembly.move_closure(3, question) fails :not_pending
  expect assembly.move_postponement(3, question) fails :not_pending
  expect assembly.withdraw(each(1, 2), question) fails :not_pending
  expect assembly.drop_question(question) fails :not_pending
  expect assembly.give_floor(3, question) fails :not_pending
  expect assembly.open_vote(question) fails :not_pending
  expect assembly.raise_hand(3, question) fails :not_on_stack
  expect assembly.lower_hand(3, question) fails :not_on_stack
  expect assembly.mark_special(question) fails :not_the_motion
}

test "a postponed motion comes back with its hands and turns, once nothing else is pending" {
  var assembly = seconded_motion()
  assembly.speak(3, 1)
  for member in [3, 4] { assembly.raise_hand(member, 1) }
  expect assembly.move_postponement(5, 1) == 2 and assembly.next() == :await_seconds(1)
  assembly.second(2, 2)
  expect assembly.next() == :open_vote(2)
  expect assembly.decide(2, yeses: [1, 2, 3], noes: [4, 5]).is_adopted
  expect assembly.depth() == 0 and assembly.next() == :await_motion
  expect assembly.listed() == [(:by_vote, [1])]

  expect assembly.move(2, "Pintar la oficina") == 3
  expect assembly.resume(1) fails :business_pending
  assembly.second(1, 3)
  expect assembly.decide(3, yeses: five_members).is_adopted
  assembly.resume(1)
  expect assembly.speakers() == [4, 3] and assembly.postponed_count() == 0
  expect assembly.resume(1) fails :business_pending
}

test "amendments are postponed with their motion, and are still settled first" {
  var assembly = seconded_motion()
  assembly.second(1, assembly.propose(2, 1, "dos", "tres"))
  assembly.second(1, assembly.propose(3, 2, "tres", "cuatro"))
  expect assembly.move_postponement(4, 1) fails :not_pending
  expect assembly.move_postponement(4, 3) == 4
  expect assembly.pending()?.purpose == :postponement(1) and assembly.pending()?.wording == ""
  assembly.second(1, 4)
  expect assembly.decide(4, yeses: [1, 2, 3], noes: [4, 5]).is_adopted
  expect assembly.listed() == [(:by_vote, [1, 2, 3])]
  wordings = assembly.postponed_at(0).map(kept => kept.questions.map(question => question.wording))
  expect wordings == ["Comprar dos notebooks", "tres", "cuatro"]

  expect assembly.resume(each(0, 2, 3, 4, 5)) fails :not_postponed
  assembly.resume(1)
  expect assembly.depth() == 3 and assembly.next() == :open_vote(3)
  for amendment in [3, 2] {
    expect assembly.decide(amendment, yeses: [1, 2, 3], noes: [4, 5]).is_adopted
  }

  expect assembly.pending()?.wording == "Comprar cuatro notebooks"
}

test "a postponed motion stays special, and its debate stays closed" {
  var assembly = seconded_motion()
  assembly.mark_special(1)
  assembly.second(2, assembly.move_closure(3, 1))
  expect assembly.decide(2, yeses: five_members).is_adopted
  assembly.vote_to_postpone(1)
  expect assembly.second(3, 1) fails :not_pending
  expect assembly.lower_hand(3, 1) fails :not_on_stack
  expect assembly.withdraw(1, 1) fails :not_pending
  expect assembly.mark_special(1) fails :not_the_motion

  assembly.resume(1)
  expect assembly.raise_hand(3, 1) fails :debate_closed
  expect assembly.withdraw(1, 1) fails :closure_adopted
  expect assembly.next() == :open_vote(1)
  expect not assembly.decide(1, yeses: [1, 2, 3], noes: [4, 5]).is_adopted
}

test "a postponed amendment's debate stays closed, and its motion's stays open" {
  var assembly = seconded_motion(accounts)
  assembly.raise_hand(5, 1)
  expect assembly.propose(2, 1, "2026", "2025") == 2
  assembly.second(1, 2)
  expect assembly.move_closure(3, 2) == 3
  assembly.second(2, 3)
  expect assembly.decide(3, yeses: [1, 2, 3, 4]).is_adopted
  expect assembly.move_postponement(3, 2) == 4
  assembly.second(2, 4)
  expect assembly.decide(4, yeses: [1, 2, 3]).is_adopted

  assembly.resume(1)
  expect assembly.next() == :open_vote(2)
  expect assembly.raise_hand(4, 2) fails :debate_closed
  assembly.raise_hand(4, 1)
  expect not assembly.decide(2, noes: [1, 2, 3]).is_adopted
  expect assembly.speakers() == [5, 4]
}

test "postponing again and again gives nobody another turn, and doesn't undo an amendment" {
  var assembly = seconded_motion()
  amendment = assembly.propose(2, 1, "dos", "tres")
  assembly.second(1, amendment)
  _ = assembly.decide(amendment, yeses: five_members)
  for _ in 0..2 {
    assembly.speak(4, 1)
    assembly.vote_to_postpone(1)
    assembly.resume(1)
  }

  expect assembly.raise_hand(4, 1) fails :no_turns_left
  expect assembly.withdraw(1, 1) fails :already_amended
  expect assembly.decide(1, yeses: five_members).question.wording == "Comprar tres notebooks"
  expect assembly.resume(1) fails :not_postponed
}
