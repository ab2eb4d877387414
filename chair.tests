const usual = Bylaws { quorum: 3, second_call_quorum: none, seconds_needed: 0 }
const five_members = [1, 2, 3, 4, 5]

// Returns an assembly at which members 1 to 5 are all present.
fn full_house(bylaws: Bylaws = usual) -> Assembly {
  var assembly = Assembly(bylaws, five_members)
  for member in five_members { assembly.arrive(member) }
  assembly
}

test "a member who connects twice is present once" {
  var assembly = full_house()
  assembly.arrive(1)
  expect assembly.present_count() == 5
  assembly.leave(1)
  assembly.leave(1)
  expect assembly.present_count() == 4 and not assembly.is_present(1)
}

test "a guest isn't counted" {
  var assembly = full_house()
  expect assembly.arrive(6) fails :not_a_member
  expect assembly.leave(6) fails :not_a_member
  expect assembly.present_count() == 5
}

test "a quorum that's empty or out of reach is refused" {
  expect Assembly(Bylaws { ..usual, quorum: each(-1, 0, 6) }, five_members) fails :quorum
  expect Assembly(usual, [1, 2, 2]) fails :quorum
  expect Assembly(usual, []) fails :quorum
  expect Assembly(
    Bylaws { ..usual, second_call_quorum: each(0, 4) },
    five_members,
  ) fails :second_call_quorum
}

test "the second call lowers the quorum only if the bylaws say so" {
  var strict = full_house(), lenient = full_house(Bylaws { ..usual, second_call_quorum: 2 })
  expect strict.begin_second_call() fails :no_second_call
  expect strict.quorum() == 3 and lenient.quorum() == 3
  lenient.begin_second_call()
  expect lenient.quorum() == 2
}

test "one motion is pending at a time" {
  var assembly = full_house()
  expect assembly.next() == :await_motion and assembly.pending() is none
  motion = assembly.move(1, "Comprar dos servidores")
  expect assembly.move(2, "Mudar la oficina") fails :business_pending
  expect assembly.next() == :open_vote(motion)
  expect assembly.pending()?.wording == "Comprar dos servidores"
  expect assembly.question_at(each(-1, 1)) is none
}

test "a motion needs words, and a mover who's present" {
  var assembly = full_house()
  assembly.leave(5)
  expect assembly.move(5, "Comprar") fails :not_present
  expect assembly.move(6, "Comprar") fails :not_a_member
  expect assembly.move(1, each("", " \n", "\u{a0}")) fails :blank_motion
  expect assembly.move(1, [0x61, 0xf1, 0x6f]) fails :not_utf8
}

test "seconds come from different members, and not from the mover" {
  var assembly = full_house(Bylaws { ..usual, seconds_needed: 2 })
  motion = assembly.move(1, "Comprar")
  expect assembly.second(1, motion) fails :own_question
  assembly.second(2, motion)
  assembly.second(2, motion)
  expect assembly.next() == :await_seconds(1)
  assembly.second(3, motion)
  expect assembly.drop_unseconded(motion) fails :already_seconded
  expect assembly.next() == :open_vote(motion)
}

test "a late second isn't given to the next motion" {
  var assembly = full_house(Bylaws { ..usual, seconds_needed: 1 })
  dropped = assembly.move(1, "Comprar")
  assembly.drop_unseconded(dropped)
  _ = assembly.move(1, "Vender")
  expect assembly.second(2, dropped) fails :not_pending
  expect assembly.next() == :await_seconds(1)
}

test "only the mover withdraws a motion" {
  var assembly = full_house()
  motion = assembly.move(1, "Comprar")
  expect assembly.withdraw(2, motion) fails :not_the_mover
  assembly.withdraw(1, motion)
  expect assembly.next() == :await_motion
}

test "bylaws can't ask for more seconds than there are other members" {
  expect Assembly(
    Bylaws { ..usual, seconds_needed: each(-1, 5) },
    five_members,
  ) fails :seconds_needed
}
