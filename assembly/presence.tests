test "a member who connects twice is present once" {
  var assembly = full_house()
  assembly.arrive(1)
  expect assembly.present_count() == 5
  assembly.leave(1)
  assembly.leave(1)
  expect assembly.present_count() == 4 and not assembly.is_present(1)
}

test "a guest isn't counted" {
  var assembly = full_house()
  expect assembly.arrive(6) fails :not_a_member
  expect assembly.leave(6) fails :not_a_member
  expect assembly.present_count() == 5
}

test "the second call lowers the quorum only if the bylaws say so" {
  var strict = full_house(), lenient = full_house(Bylaws { ..usual, second_call_quorum: 2 })
  expect strict.begin_second_call() fails :no_second_call
  expect strict.quorum() == 3 and lenient.quorum() == 3
  lenient.begin_second_call()
  expect lenient.quorum() == 2
}
