// ---- Hands and turns ----

test "speakers with fewer turns go first, and then those with earlier hands" {
  var assembly = full_house()
  motion = assembly.move(1, "Comprar")
  for member in [1, 1, 2] { assembly.speak(member, motion) }
  for member in [1, 2, 4, 3, 4] { assembly.raise_hand(member, motion) }
  expect assembly.speakers() == [4, 3, 2, 1] and assembly.next() == :give_floor(4)
  expect assembly.give_floor(each(1, 2, 3, 5), motion) fails :out_of_turn
}

test "the limit on turns is for each question" {
  var assembly = full_house(Bylaws { ..usual, max_turns: 2 })
  motion = assembly.move(1, "Comprar")
  for _ in 0..2 { assembly.speak(1, motion) }
  expect assembly.raise_hand(1, motion) fails :no_turns_left
  assembly.withdraw(1, motion)
  assembly.speak(1, assembly.move(1, "Vender"))
}

test "a dropped connection keeps a member's place and their turns, but not the floor" {
  var assembly = full_house()
  motion = assembly.move(1, "Comprar")
  for member in [1, 2, 3] { assembly.raise_hand(member, motion) }
  _ = assembly.give_floor(1, motion)
  for member in [1, 2] { assembly.leave(member) }
  expect assembly.next() == :give_floor(3)
  for member in [1, 2] { assembly.arrive(member) }
  for member in [1, 4] { assembly.raise_hand(member, motion) }
  expect assembly.speakers() == [2, 3, 4, 1]
}

test "a late hand isn't given to the next motion" {
  var assembly = full_house()
  withdrawn = assembly.move(1, "Comprar")
  assembly.withdraw(1, withdrawn)
  assembly.raise_hand(3, assembly.move(1, "Vender"))
  expect assembly.raise_hand(2, withdrawn) fails :not_on_stack
  expect assembly.lower_hand(3, withdrawn) fails :not_on_stack
  expect assembly.speakers() == [3]
}

test "a hand may go up on the motion during its amendment's vote" {
  var assembly = seconded_motion(accounts)
  expect assembly.propose(2, 1, "2026", "2025") == 2
  assembly.second(1, 2)
  vote = assembly.open_vote(2)
  expect assembly.raise_hand(4, 2) fails :vote_in_progress
  for member in [4, 3] { assembly.raise_hand(member, 1) }
  assembly.cast_all([1, 2, 3], vote, yes)
  expect assembly.close_vote(vote).is_adopted
  expect assembly.pending()?.wording == "Aprobar el balance de 2025"
  expect assembly.speakers() == [4, 3]
}

// ---- Speeches ----

test "a vote waits for the speaker and for every hand" {
  var assembly = full_house()
  motion = assembly.move(1, "Comprar")
  for member in [2, 3] { assembly.raise_hand(member, motion) }
  speech = assembly.give_floor(2, motion)
  expect assembly.next() == :hear_speaker(2)
  expect assembly.open_vote(motion) fails :floor_taken
  expect assembly.withdraw(1, motion) fails :floor_taken
  expect assembly.end_speech(speech + 1) fails :not_speaking
  assembly.end_speech(speech)
  expect assembly.open_vote(motion) fails :speakers_waiting
  assembly.lower_hand(3, motion)
  _ = assembly.open_vote(motion)
  expect assembly.raise_hand(3, motion) fails :vote_in_progress
}

test "a late report on one speech doesn't end the member's next" {
  var assembly = seconded_motion()
  assembly.raise_hand(1, 1)
  expect assembly.give_floor(1, 1) == 1
  assembly.end_speech(1)
  assembly.raise_hand(1, 1)
  expect assembly.give_floor(1, 1) == 2
  expect assembly.end_speech(each(1, 3)) fails :not_speaking
  expect assembly.next() == :hear_speaker(1)
  assembly.end_speech(2)
  expect assembly.next() == :open_vote(1)
}

// ---- Closing debate ----

test "debate closes only by its own majority, and then the question goes to its vote" {
  var assembly = full_house()
  motion = assembly.move(1, "Comprar dos")
  assembly.raise_hand(5, motion)
  closure = assembly.move_closure(1, motion)
  expect assembly.raise_hand(5, closure) fails :debate_closed
  expect assembly.move_closure(5, closure) fails :debate_closed
  expect not assembly.decide(closure, yeses: [1, 2, 3], noes: [4, 5]).is_adopted
  expect assembly.next() == :give_floor(5)

  expect assembly.decide(assembly.move_closure(1, motion), yeses: [1, 2, 3, 4], noes: [
    5,
  ]).is_adopted
  expect assembly.raise_hand(5, motion) fails :debate_closed
  expect assembly.propose(2, motion, "dos", "tres") fails :debate_closed
  expect assembly.next() == :open_vote(motion)
}

test "closing an amendment's debate leaves the motion's open" {
  var assembly = full_house()
  motion = assembly.move(1, "Comprar dos")
  assembly.raise_hand(5, motion)
  amendment = assembly.propose(2, motion, "dos", "tres")
  _ = assembly.decide(assembly.move_closure(1, amendment), yeses: five_members)
  _ = assembly.decide(amendment, yeses: five_members)
  expect assembly.next() == :give_floor(5)
}

test "a closure can't be moved without a quorum" {
  var assembly = full_house()
  motion = assembly.move(1, "Comprar")
  for member in 3..=5 { assembly.leave(member) }
  expect assembly.move_closure(1, motion) fails :no_quorum
}
