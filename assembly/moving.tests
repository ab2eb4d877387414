// Returns an assembly at which question 2, which is seconded, would make question 1 a merger.
fn merger_proposed() -> Assembly {
  var assembly = seconded_motion()
  assembly.second(1, assembly.propose(2, 1, "Comprar dos notebooks", "Fusionar la cooperativa"))
  assembly
}

// ---- Motions ----

test "one motion is pending at a time" {
  var assembly = full_house()
  expect assembly.next() == :await_motion and assembly.pending() is none
  motion = assembly.move(1, "Comprar dos servidores")
  expect assembly.move(2, "Mudar la oficina") fails :business_pending
  expect assembly.next() == :open_vote(motion)
  expect assembly.pending()?.wording == "Comprar dos servidores"
  expect assembly.question_at(each(-1, 1)) is none
}

test "a motion needs words, and a mover who's present" {
  var assembly = full_house()
  assembly.leave(5)
  expect assembly.move(5, "Comprar") fails :not_present
  expect assembly.move(6, "Comprar") fails :not_a_member
  expect assembly.move(1, each("", " \n", "\u{a0}")) fails :blank_motion
  expect assembly.move(1, [0x61, 0xf1, 0x6f]) fails :not_utf8
}

test "a motion with nothing to see in it is blank" {
  var assembly = full_house()
  unseen = each("\u{feff}", "\u{200b}", "\u{ad}", "\u{0}")
  expect assembly.move(1, unseen) fails :blank_motion
  motion = assembly.move(1, "{unseen}Comprar")
  expect assembly.propose(2, motion, "Comprar", "") fails :blank_motion
  expect assembly.pending()?.wording == "{unseen}Comprar"
}

// ---- Seconds ----

test "seconds come from different members, and not from the mover" {
  var assembly = full_house(Bylaws { ..usual, seconds_needed: 2 })
  motion = assembly.move(1, "Comprar")
  expect assembly.second(1, motion) fails :own_question
  assembly.second(2, motion)
  assembly.second(2, motion)
  expect assembly.next() == :await_seconds(1)
  assembly.second(3, motion)
  expect assembly.drop_question(motion) fails :already_seconded
  expect assembly.next() == :open_vote(motion)
}

test "a late second isn't given to the next motion" {
  var assembly = full_house(Bylaws { ..usual, seconds_needed: 1 })
  dropped = assembly.move(1, "Comprar")
  assembly.drop_question(dropped)
  _ = assembly.move(1, "Vender")
  expect assembly.second(2, dropped) fails :not_pending
  expect assembly.next() == :await_seconds(1)
}

// ---- Becoming special ----

test "a motion that's reported as special needs the special majority, and its amendment doesn't" {
  var assembly = merger_proposed()
  expect assembly.mark_special(each(0, 2, 3)) fails :not_the_motion
  for _ in 0..2 { assembly.mark_special(1) }
  expect assembly.question_at(0)?.purpose == :motion(:special)
  expect assembly.decide(2, yeses: [1, 2, 3], noes: [4, 5]).is_adopted
  expect not assembly.decide(1, yeses: [1, 2, 3], noes: [4, 5]).is_adopted
  expect assembly.mark_special(1) fails :not_the_motion
}

test "a motion doesn't become special during its own vote" {
  var assembly = merger_proposed()
  expect assembly.decide(2, yeses: [1, 2, 3], noes: [4, 5]).is_adopted
  vote = assembly.open_vote(1)
  expect assembly.mark_special(1) fails :vote_in_progress
  assembly.cast_all([1, 2, 3], vote, yes)
  assembly.cast_all([4, 5], vote, no)
  expect assembly.close_vote(vote).is_adopted
}

test "a motion may become special during a speech, or the vote on its amendment" {
  var assembly = merger_proposed()
  if each(false, true) {
    _ = assembly.open_vote(2)
  } else {
    assembly.raise_hand(3, 2)
    _ = assembly.give_floor(3, 2)
  }

  before = assembly.next()
  assembly.mark_special(1)
  expect assembly.question_at(0)?.purpose == :motion(:special) and assembly.next() == before
}
