// ---- The order of amendments ----

test "amendments are settled from the top down, and each rewords the question under it" {
  var assembly = full_house()
  motion = assembly.move(1, "Comprar dos servidores este año", special)
  first = assembly.propose(2, motion, "dos servidores", "tres portátiles")
  second = assembly.propose(2, first, "tres", "seis")
  expect assembly.propose(2, second, "seis", "diez") fails :too_many_amendments
  expect assembly.open_vote(each(motion, first)) fails :not_pending
  expect assembly.withdraw(1, motion) fails :not_pending
  expect assembly.decide(second, yeses: [1, 2, 3], noes: [4, 5]).is_adopted
  expect assembly.wording_if_adopted() == "Comprar seis portátiles este año"
  expect assembly.question_at(0)?.wording == "Comprar dos servidores este año"
  expect assembly.decide(first, yeses: [1, 2, 3], noes: [4, 5]).is_adopted
  expect assembly.withdraw(1, motion) fails :already_amended
  expect assembly.decide(motion, yeses: [1, 2, 3, 4], noes: [5]).question.wording
    == "Comprar seis portátiles este año"
}

test "amendments stack as deep as the bylaws say, and a closure still fits on top" {
  depth = each(0, 1, 2, 3, 10)
  var assembly = full_house(Bylaws { ..usual, max_amendment_depth: depth })
  var pending = assembly.move(1, "Comprar dos")
  for _ in 0..depth { pending = assembly.propose(2, pending, "dos", "dos más") }
  expect assembly.propose(2, pending, "dos", "tres") fails :too_many_amendments
  _ = assembly.move_closure(1, pending)
  expect assembly.depth() == depth + 2
}

test "an amendment has its own debate, and the motion's resumes afterward" {
  var assembly = full_house()
  motion = assembly.move(1, "Comprar dos")
  for member in [2, 3] { assembly.raise_hand(member, motion) }
  _ = assembly.give_floor(2, motion)
  expect assembly.propose(3, motion, "dos", "mil") fails :floor_taken
  amendment = assembly.propose(2, motion, "dos", "tres")
  for question in [motion, amendment] {
    for member in [2, 4] { assembly.raise_hand(member, question) }
  }

  expect assembly.speakers() == [2, 4] and assembly.next() == :give_floor(2)
  expect assembly.withdraw(2, amendment) fails :speakers_waiting
  assembly.lower_hand(4, amendment)
  assembly.withdraw(2, amendment)
  expect assembly.speakers() == [3, 4, 2]
}

// ---- Changing the wording ----

test "an amendment that's rejected or withdrawn leaves the wording alone" {
  var assembly = full_house()
  motion = assembly.move(1, "Comprar dos")
  _ = assembly.decide(assembly.propose(2, motion, "dos", "tres"), yeses: [1, 2], noes: [3, 4, 5])
  assembly.withdraw(2, assembly.propose(2, motion, "dos", "seis"))
  expect assembly.pending()?.wording == "Comprar dos" and assembly.wording_if_adopted() is none
}

test "an amendment that was drafted against older wording is refused" {
  var assembly = full_house()
  motion = assembly.move(1, "Comprar dos")
  stale = assembly.find_passage(motion, "dos")
  _ = assembly.decide(assembly.propose(2, motion, "Comprar", "Alquilar"), yeses: five_members)
  expect assembly.amend(3, stale, "tres") fails :wording_changed
}

test "a question can be amended by its words again and again" {
  var assembly = full_house()
  assembly.withdraw(1, assembly.move(1, "Vender"))
  motion = assembly.move(1, "Comprar 0")
  for revision in 0..5 {
    passage = assembly.find_passage(motion, "{revision}")
    expect passage == Passage { question: motion, revision, start: 8, end: 9 }
    _ = assembly.decide(assembly.amend(2, passage, "{revision + 1}"), yeses: five_members)
  }

  expect assembly.pending()?.wording == "Comprar 5"
}

test "an amendment may just strike words, or just insert them" {
  var assembly = full_house()
  motion = assembly.move(1, "Comprar dos")
  _ = assembly.decide(assembly.propose(2, motion, " dos", ""), yeses: five_members)
  at_the_end = Passage { question: motion, revision: 1, start: 7, end: 7 }
  _ = assembly.decide(assembly.amend(2, at_the_end, " ya"), yeses: five_members)
  expect assembly.pending()?.wording == "Comprar ya"
}

test "no chain of amendments leaves a motion blank" {
  var assembly = full_house()
  motion = assembly.move(1, "Comprar")
  expect assembly.propose(2, motion, "Comprar", " ") fails :blank_motion
  substitute = assembly.propose(2, motion, "Comprar", "Vender")
  expect assembly.propose(2, substitute, "Vender", "") fails :blank_motion
}

// ---- Passages ----

test "a passage has to be in one place, and made of whole characters" {
  var assembly = full_house()
  motion = assembly.move(1, "año 2000")
  expect assembly.find_passage(motion, each("", "00")) fails :ambiguous_passage
  expect assembly.find_passage(motion, "mes") fails :no_such_passage
  expect assembly.find_passage(motion, "ñ".bytes[..1]) fails :not_utf8
  expect assembly.find_passage(motion + 1, "año") fails :not_pending
  (start, end) = each((-1, 1), (0, 2), (2, 3), (4, 3), (0, 10))
  expect assembly.amend(
    2,
    Passage { question: motion, revision: 0, start, end },
    "x",
  ) fails :no_such_passage
}

test "a passage may be part of a longer word" {
  var assembly = seconded_motion("Pagar a todos")
  _ = assembly.propose(2, 1, "dos", "tres")
  expect assembly.wording_if_adopted() == "Pagar a totres"
}

test "a passage and the words that replace it may have bars" {
  var assembly = seconded_motion("Plan A|B")
  _ = assembly.propose(2, 1, "A|B", "C|D")
  expect assembly.wording_if_adopted() == "Plan C|D"
}
