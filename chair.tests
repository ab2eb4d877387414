import ./rules/majority { Majority }

const simple = Majority { comparison: :more_than, numerator: 1, denominator: 2, base: :votes_cast }

const two_thirds_present = Majority {
  comparison: :at_least,
  numerator: 2,
  denominator: 3,
  base: :members_present,
}

const two_thirds_cast = Majority { ..two_thirds_present, base: :votes_cast }

const usual = Bylaws {
  quorum: 3,
  second_call_quorum: none,
  seconds_needed: 0,
  max_turns: none,
  max_amendment_depth: 2,
  ordinary_majority: simple,
  special_majority: two_thirds_present,
  closure_majority: two_thirds_cast,
}

// The bylaws of hosts/c/meeting.c.
const small_caller = Bylaws {
  ..usual,
  second_call_quorum: 2,
  seconds_needed: 1,
  max_turns: 2,
  closure_majority: two_thirds_present,
}

const five_members = [1, 2, 3, 4, 5]

// The numbers that C passes.
const yes = Int(Choice.yes)
const no = Int(Choice.no)
const abstain = Int(Choice.abstain)
const special = Int(Matter.special)

// Returns an assembly at which members 1 to 5 are all present.
fn full_house(bylaws: Bylaws = usual) -> Assembly {
  var assembly = Assembly(bylaws, five_members)
  for member in five_members { assembly.arrive(member) }
  assembly
}

// Returns an assembly under the small caller's bylaws, at which member 1 has moved question 1 and
// member 2 has seconded it.
fn seconded_motion(wording: Str = "Comprar dos notebooks") -> Assembly {
  var assembly = full_house(small_caller)
  assembly.second(2, assembly.move(1, wording))
  assembly
}

// Has each member cast this ballot.
fn Assembly.cast_all(edit self, members: [Member], vote: VoteId, choice: Int) {
  for member in members { @cast(member, vote, choice) }
}

// Takes the vote on a question. Any voter who's in neither list stays silent.
fn Assembly.decide(
  edit self,
  question: QuestionId,
  yeses: [Member] = [],
  noes: [Member] = [],
) -> Decision {
  vote = @open_vote(question)
  @cast_all(yeses, vote, yes)
  @cast_all(noes, vote, no)
  @close_vote(vote)
}

// Has a member move to replace some words of a question.
fn Assembly.propose(
  edit self,
  mover: Member,
  question: QuestionId,
  struck: Str,
  inserted: Str,
) -> QuestionId {
  @amend(mover, @find_passage(question, struck), inserted)
}

// Has a member ask for the floor, get it and finish.
fn Assembly.speak(edit self, member: Member, question: QuestionId) {
  @raise_hand(member, question)
  @end_speech(@give_floor(member, question))
}

test "a quorum that's empty or out of reach is refused" {
  expect Assembly(Bylaws { ..usual, quorum: each(-1, 0, 6) }, five_members) fails :quorum
  expect Assembly(usual, [1, 2, 2]) fails :quorum
  expect Assembly(usual, []) fails :quorum
  expect Assembly(
    Bylaws { ..usual, second_call_quorum: each(0, 4) },
    five_members,
  ) fails :second_call_quorum
}

test "bylaws are accepted at both ends of each range" {
  quorum = each(1, 5)
  bylaws = Bylaws {
    ..usual,
    quorum,
    second_call_quorum: each(1, quorum),
    seconds_needed: each(0, 4),
    max_turns: each(1, Int.max_value()),
    max_amendment_depth: each(0, Int.max_value()),
  }

  expect Assembly(bylaws, five_members).quorum() == quorum
}

test "a negative depth of amendments is refused" {
  bylaws = Bylaws { ..usual, max_amendment_depth: each(-1, Int.min_value()) }
  expect Assembly(bylaws, five_members) fails :max_amendment_depth
}

test "only the mover withdraws a motion" {
  var assembly = full_house()
  motion = assembly.move(1, "Comprar")
  expect assembly.withdraw(2, motion) fails :not_the_mover
  assembly.withdraw(1, motion)
  expect assembly.next() == :await_motion
}

test "a seconded motion isn't withdrawn while another member is there and waiting to speak" {
  var assembly = seconded_motion()
  for member in [1, 3] { assembly.raise_hand(member, 1) }
  if each(false, true) { _ = assembly.give_floor(1, 1) }
  expect assembly.withdraw(1, 1) fails :speakers_waiting
  assembly.leave(3)
  assembly.withdraw(1, 1)

  expect assembly.move(1, "Comprar dos notebooks") == 2
  assembly.raise_hand(4, 2)
  assembly.withdraw(1, 2)
  expect assembly.next() == :await_motion
}

test "a closure can be withdrawn, but not a question that one has been adopted on" {
  var assembly = seconded_motion()
  withdrawn = assembly.move_closure(2, 1)
  assembly.second(4, withdrawn)
  assembly.withdraw(2, withdrawn)
  closure = assembly.move_closure(2, 1)
  assembly.second(4, closure)
  expect assembly.decide(closure, yeses: five_members).is_adopted
  expect assembly.withdraw(1, 1) fails :closure_adopted
  expect assembly.next() == :open_vote(1)
}

test "a closure that's rejected, or is on an amendment, doesn't stop the motion's withdrawal" {
  var assembly = full_house()
  motion = assembly.move(1, "Comprar dos")
  _ = assembly.decide(assembly.move_closure(1, motion), noes: five_members)
  amendment = assembly.propose(2, motion, "dos", "tres")
  _ = assembly.decide(assembly.move_closure(1, amendment), yeses: five_members)
  expect assembly.withdraw(2, amendment) fails :closure_adopted
  _ = assembly.decide(amendment, noes: five_members)
  assembly.withdraw(1, motion)
}

test "bylaws can't ask for more seconds than there are other members" {
  expect Assembly(
    Bylaws { ..usual, seconds_needed: each(-1, 5) },
    five_members,
  ) fails :seconds_needed
}

test "bylaws can't let a minority decide" {
  third = Majority { ..simple, denominator: 3 }
  expect Assembly(Bylaws { ..usual, closure_majority: third }, five_members) fails :closure_majority
  expect Assembly(
    Bylaws { ..usual, ordinary_majority: third },
    five_members,
  ) fails :ordinary_majority
  expect Assembly(Bylaws { ..usual, special_majority: third }, five_members) fails :special_majority
}

test "the chair may drop a seconded closure only while it can't be voted on" {
  var assembly = seconded_motion()
  for member in [4, 5] { assembly.leave(member) }
  assembly.raise_hand(1, 1)
  expect assembly.move_closure(3, 1) == 2
  assembly.second(2, 2)
  expect assembly.drop_question(2) fails :already_seconded
  vote = assembly.open_vote(2)
  assembly.leave(3)
  expect assembly.drop_question(2) fails :vote_in_progress
  assembly.cancel_vote(vote)
  expect assembly.next() == :await_quorum(1)
  assembly.drop_question(2)
  expect assembly.next() == :give_floor(1)
  expect assembly.drop_question(1) fails :already_seconded
}

test "a dropped closure leaves the hands and turns as they were, unless the second call saves it" {
  var assembly = seconded_motion()
  assembly.speak(1, 1)
  for member in [1, 2] { assembly.raise_hand(member, 1) }
  closure = assembly.move_closure(3, 1)
  assembly.second(2, closure)
  for member in 3..=5 { assembly.leave(member) }
  var second_call = copy assembly
  assembly.drop_question(closure)
  expect assembly.speakers() == [2, 1]
  second_call.begin_second_call()
  expect second_call.drop_question(closure) fails :already_seconded
}

// Has member 3 move a postponement and member 2 second it, and adopts it by 3 to 2.
fn Assembly.vote_to_postpone(edit self, question: QuestionId) {
  postponement = @move_postponement(3, question)
  @second(2, postponement)
  expect @decide(postponement, yeses: [1, 2, 3], noes: [4, 5]).is_adopted
}

// Returns the cause of each postponement on the list, and the ids of its questions.
fn Assembly.listed(self) -> List<(Cause, List<QuestionId>)> {
  List.filled_by(@postponed_count(), position => {
    motion = @postponed_at(position) else panic("the count is the list's size")
    (motion.cause, motion.questions.map(question => question.id))
  })
}

test "the chair drops a postponement that can't be voted on, and only then may postpone" {
  var assembly = seconded_motion()
  expect assembly.move_postponement(3, 1) == 2
  assembly.second(2, 2)
  expect assembly.drop_question(2) fails :already_seconded
  for member in 3..=5 { assembly.leave(member) }
  expect assembly.postpone_without_quorum(1) fails :not_pending
  expect assembly.postpone_without_quorum(2) fails :not_postponable
  assembly.drop_question(2)
  expect assembly.next() == :await_quorum(1)
  assembly.postpone_without_quorum(1)
  expect assembly.listed() == [(:for_want_of_quorum, [1])]
}

const accounts = "Aprobar el balance de 2026"

test "after two unseconded questions, a member can't keep the next speaker waiting with a third" {
  var assembly = seconded_motion(accounts)
  assembly.raise_hand(3, 1)
  expect assembly.move_postponement(4, 1) == 2
  assembly.drop_question(2)
  expect assembly.move_closure(4, 1) == 3
  assembly.withdraw(4, 3)
  expect assembly.move_postponement(4, 1) fails :too_many_unseconded
  expect assembly.move_closure(4, 1) fails :too_many_unseconded
  expect assembly.propose(4, 1, "2026", "2025") fails :too_many_unseconded
  expect assembly.next() == :give_floor(3)

  expect assembly.propose(5, 1, "2026", "2025") == 4
  assembly.second(4, 4)
  expect assembly.move_closure(4, 4) == 5
}

test "only unseconded questions count against a mover, and they last through leaving and postponing" {
  var assembly = seconded_motion(accounts)
  for closure in [2, 3] {
    expect assembly.move_closure(4, 1) == closure
    assembly.second(5, closure)
    expect not assembly.decide(closure, noes: [1, 2, 3]).is_adopted
  }

  for closure in [4, 5] {
    expect assembly.move_closure(4, 1) == closure
    assembly.drop_question(closure)
  }

  expect assembly.move_postponement(5, 1) == 6
  assembly.second(4, 6)
  expect assembly.decide(6, yeses: [3, 4, 5]).is_adopted
  assembly.leave(4)
  assembly.arrive(4)
  assembly.resume(1)
  expect assembly.move_closure(4, 1) fails :too_many_unseconded
  assembly.raise_hand(4, 1)
}

test "a postponement with too few seconds counts against its mover on the pending amendment alone" {
  var assembly = full_house(Bylaws { ..usual, seconds_needed: 2 })
  motion = assembly.move(1, accounts)
  for member in [3, 5] { assembly.second(member, motion) }
  amendment = assembly.propose(2, motion, "2026", "2025")
  for member in [3, 5] { assembly.second(member, amendment) }
  for _ in 0..2 {
    postponement = assembly.move_postponement(4, amendment)
    assembly.second(5, postponement)
    assembly.drop_question(postponement)
  }

  expect assembly.move_postponement(4, amendment) fails :too_many_unseconded
  expect assembly.decide(amendment, yeses: five_members).is_adopted
  _ = assembly.move_postponement(4, motion)
}

test "a count of unseconded questions outlasts a change of wording, and costs no turn or vote" {
  var assembly = seconded_motion(accounts)
  for _ in 0..2 { assembly.withdraw(2, assembly.propose(2, 1, "2026", "2024")) }
  amendment = assembly.propose(5, 1, "2026", "2025")
  assembly.second(2, amendment)
  expect assembly.decide(amendment, yeses: five_members).is_adopted
  expect assembly.propose(2, 1, "2025", "2024") fails :too_many_unseconded
  assembly.speak(2, 1)
  expect assembly.decide(1, yeses: five_members).tally.yes == 5
}

test "the chair drops a motion that the roll can't decide, even after an adopted closure" {
  var assembly = seconded_motion(accounts)
  for member in 1..=4 { assembly.stand_aside(member, 1) }
  expect assembly.next() == :drop_question(1)
  expect assembly.move_closure(1, 1) == 2
  assembly.second(2, 2)
  expect assembly.decide(2, yeses: [1, 2, 3, 4]).is_adopted
  expect assembly.next() == :drop_question(1)
  expect assembly.withdraw(1, 1) fails :closure_adopted
  expect assembly.postpone_without_quorum(1) fails :quorum_present
  assembly.drop_question(1)
  expect assembly.next() == :await_motion
}

test "a motion that no second call could save is dropped after its amendment and its speakers" {
  var assembly = seconded_motion(accounts)
  assembly.second(1, assembly.propose(2, 1, "2026", "2025"))
  for member in 1..=3 { assembly.stand_aside(member, 1) }
  expect assembly.next() == :await_voters(1)
  expect assembly.drop_question(2) fails :already_seconded
  assembly.stand_aside(4, 1)
  expect assembly.next() == :drop_question(2)

  assembly.raise_hand(5, 1)
  expect assembly.drop_question(1) fails :not_pending
  assembly.drop_question(2)
  expect assembly.next() == :give_floor(5)
  expect assembly.drop_question(1) fails :already_seconded
  speech = assembly.give_floor(5, 1)
  expect assembly.drop_question(1) fails :floor_taken
  assembly.end_speech(speech)
  assembly.drop_question(1)
}

test "the chair may drop a seconded motion just if no attendance and no second call would allow a vote" {
  quorum = each(1..=5)
  lower = each(0..=quorum)
  second_call_quorum: Int? = if lower == 0 { none } else { lower }
  var assembly = full_house(Bylaws { ..usual, quorum, second_call_quorum })
  motion = assembly.move(1, accounts)
  for member in 1..=each(0..=5) { assembly.stand_aside(member, motion) }
  var at_best = copy assembly
  if lower > 0 { at_best.begin_second_call() }
  is_decidable = at_best.next() == :open_vote(motion)

  for member in five_members.filter(_ => each(false, true)) { assembly.leave(member) }
  if is_decidable or assembly.present_count() < quorum {
    expect assembly.drop_question(motion) fails :already_seconded
  } else {
    expect assembly.next() == :drop_question(motion)
    assembly.drop_question(motion)
  }
}

// Returns an assembly under bylaws with these majorities.
fn with_majorities(ordinary_majority: Majority, special_majority: Majority) -> Assembly {
  Assembly(Bylaws { ..usual, ordinary_majority, special_majority }, five_members)
}

test "bylaws can't make a special motion easier to adopt than an ordinary one" {
  expect with_majorities(two_thirds_present, simple) fails :special_majority
  expect with_majorities(
    Majority { ..two_thirds_cast, comparison: :more_than },
    Majority { ..two_thirds_cast, numerator: 4, denominator: 6 },
  ) fails :special_majority
  expect with_majorities(
    Majority { ..simple, base: :members_present },
    two_thirds_cast,
  ) fails :special_majority
}

test "a special majority may be as high as the ordinary one, or higher" {
  _ = with_majorities(simple, two_thirds_present)
  _ = with_majorities(simple, Majority {
    ..simple,
    numerator: 2,
    denominator: 4,
    base: :members_present,
  })

  _ = with_majorities(two_thirds_present, two_thirds_present)
}

test "the ordinary and special majorities are compared exactly, however large their numbers" {
  most = Int.max_value()
  lower = Majority { ..two_thirds_present, numerator: most - 2, denominator: most - 1 }
  higher = Majority { ..two_thirds_present, numerator: most - 1, denominator: most }
  _ = with_majorities(lower, higher)
  expect with_majorities(higher, lower) fails :special_majority
}

test "a mover's standing aside counts like anyone else's, even after an adopted closure" {
  var assembly = seconded_motion(accounts)
  for member in 3..=5 { assembly.stand_aside(member, 1) }
  expect assembly.move_closure(2, 1) == 2
  assembly.second(3, 2)
  expect assembly.decide(2, yeses: [1, 2, 3, 4]).is_adopted
  expect assembly.next() == :await_voters(1)
  expect assembly.drop_question(1) fails :already_seconded
  assembly.stand_aside(1, 1)
  expect assembly.next() == :drop_question(1)
  assembly.drop_question(1)
}

test "a main motion that goes without its seconds doesn't count against its mover" {
  var assembly = full_house(small_caller)
  for motion in [1, 2] {
    expect assembly.move(4, "Pintar la oficina") == motion
    assembly.drop_question(motion)
  }

  expect assembly.move(4, "Pintar la oficina") == 3
  assembly.second(2, 3)
  expect assembly.move_closure(4, 3) == 4
}

test "nothing counts against a mover under bylaws that need no seconds" {
  var assembly = full_house(Bylaws { ..small_caller, seconds_needed: 0 })
  assembly.second(2, assembly.move(1, accounts))
  for closure in [2, 3] {
    expect assembly.move_closure(4, 1) == closure
    assembly.withdraw(4, closure)
  }

  expect assembly.move_closure(4, 1) == 4
  expect assembly.next() == :open_vote(4)
}
