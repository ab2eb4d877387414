const usual = Bylaws { quorum: 3, second_call_quorum: none }
const five_members = [1, 2, 3, 4, 5]

// Returns an assembly at which members 1 to 5 are all present.
fn full_house(bylaws: Bylaws = usual) -> Assembly {
  var assembly = Assembly(bylaws, five_members)
  for member in five_members { assembly.arrive(member) }
  assembly
}

test "a member who connects twice is present once" {
  var assembly = full_house()
  assembly.arrive(1)
  expect assembly.present_count() == 5
  assembly.leave(1)
  assembly.leave(1)
  expect assembly.present_count() == 4 and not assembly.is_present(1)
}

test "a guest isn't counted" {
  var assembly = full_house()
  expect assembly.arrive(6) fails :not_a_member
  expect assembly.leave(6) fails :not_a_member
  expect assembly.present_count() == 5
}

test "a quorum that's empty or out of reach is refused" {
  expect Assembly(Bylaws { ..usual, quorum: each(-1, 0, 6) }, five_members) fails :quorum
  expect Assembly(usual, [1, 2, 2]) fails :quorum
  expect Assembly(usual, []) fails :quorum
  expect Assembly(
    Bylaws { ..usual, second_call_quorum: each(0, 4) },
    five_members,
  ) fails :second_call_quorum
}

test "the second call lowers the quorum only if the bylaws say so" {
  var strict = full_house(), lenient = full_house(Bylaws { ..usual, second_call_quorum: 2 })
  expect strict.begin_second_call() fails :no_second_call
  expect strict.quorum() == 3 and lenient.quorum() == 3
  lenient.begin_second_call()
  expect lenient.quorum() == 2
}
