// The helpers that the tests in assembly/ share, and the tests of `new`.

import ./rules/majority { Majority }

const simple = Majority { comparison: :more_than, numerator: 1, denominator: 2, base: :votes_cast }

const two_thirds_present = Majority {
  comparison: :at_least,
  numerator: 2,
  denominator: 3,
  base: :members_present,
}

const two_thirds_cast = Majority { ..two_thirds_present, base: :votes_cast }

const usual = Bylaws {
  quorum: 3,
  second_call_quorum: none,
  seconds_needed: 0,
  max_turns: none,
  max_amendment_depth: 2,
  ordinary_majority: simple,
  special_majority: two_thirds_present,
  closure_majority: two_thirds_cast,
}

// The bylaws of hosts/c/meeting.c.
const small_caller = Bylaws {
  ..usual,
  second_call_quorum: 2,
  seconds_needed: 1,
  max_turns: 2,
  closure_majority: two_thirds_present,
}

const five_members = [1, 2, 3, 4, 5]

const accounts = "Aprobar el balance de 2026"

// The numbers that C passes.
const yes = Int(Choice.yes)
const no = Int(Choice.no)
const abstain = Int(Choice.abstain)
const special = Int(Matter.special)

// Returns an assembly at which members 1 to 5 are all present.
fn full_house(bylaws: Bylaws = usual) -> Assembly {
  var assembly = Assembly(bylaws, five_members)
  for member in five_members { assembly.arrive(member) }
  assembly
}

// Returns an assembly under the small caller's bylaws, at which member 1 has moved question 1 and
// member 2 has seconded it.
fn seconded_motion(wording: Str = "Comprar dos notebooks") -> Assembly {
  var assembly = full_house(small_caller)
  assembly.second(2, assembly.move(1, wording))
  assembly
}

// Has each member cast this ballot.
fn Assembly.cast_all(edit self, members: [Member], vote: VoteId, choice: Int) {
  for member in members { @cast(member, vote, choice) }
}

// Takes the vote on a question. Any voter who's in neither list stays silent.
fn Assembly.decide(
  edit self,
  question: QuestionId,
  yeses: [Member] = [],
  noes: [Member] = [],
) -> Decision {
  vote = @open_vote(question)
  @cast_all(yeses, vote, yes)
  @cast_all(noes, vote, no)
  @close_vote(vote)
}

// Has a member move to replace some words of a question.
fn Assembly.propose(
  edit self,
  mover: Member,
  question: QuestionId,
  struck: Str,
  inserted: Str,
) -> QuestionId {
  @amend(mover, @find_passage(question, struck), inserted)
}

// Has a member ask for the floor, get it and finish.
fn Assembly.speak(edit self, member: Member, question: QuestionId) {
  @raise_hand(member, question)
  @end_speech(@give_floor(member, question))
}

// Has member 3 move a postponement and member 2 second it, and adopts it by 3 to 2.
fn Assembly.vote_to_postpone(edit self, question: QuestionId) {
  postponement = @move_postponement(3, question)
  @second(2, postponement)
  expect @decide(postponement, yeses: [1, 2, 3], noes: [4, 5]).is_adopted
}

// Returns the cause of each postponement on the list, and the ids of its questions.
fn Assembly.listed(self) -> List<(Cause, List<QuestionId>)> {
  List.filled_by(@postponed_count(), position => {
    motion = @postponed_at(position) else panic("the count is the list's size")
    (motion.cause, motion.questions.map(question => question.id))
  })
}

// ---- Bylaws ----

// Returns an assembly under bylaws with these majorities.
fn with_majorities(ordinary_majority: Majority, special_majority: Majority) -> Assembly {
  Assembly(Bylaws { ..usual, ordinary_majority, special_majority }, five_members)
}

test "bylaws are accepted at both ends of each range" {
  quorum = each(1, 5)
  bylaws = Bylaws {
    ..usual,
    quorum,
    second_call_quorum: each(1, quorum),
    seconds_needed: each(0, 4),
    max_turns: each(1, Int.max_value()),
    max_amendment_depth: each(0, Int.max_value()),
  }

  expect Assembly(bylaws, five_members).quorum() == quorum
}

test "a quorum that's empty or out of reach is refused" {
  expect Assembly(Bylaws { ..usual, quorum: each(-1, 0, 6) }, five_members) fails :quorum
  expect Assembly(usual, [1, 2, 2]) fails :quorum
  expect Assembly(usual, []) fails :quorum
  expect Assembly(
    Bylaws { ..usual, second_call_quorum: each(0, 4) },
    five_members,
  ) fails :second_call_quorum
}

test "bylaws can't ask for more seconds than there are other members" {
  expect Assembly(
    Bylaws { ..usual, seconds_needed: each(-1, 5) },
    five_members,
  ) fails :seconds_needed
}

test "bylaws have to allow each member a turn to speak" {
  expect Assembly(Bylaws { ..usual, max_turns: 0 }, five_members) fails :max_turns
}

test "a negative depth of amendments is refused" {
  bylaws = Bylaws { ..usual, max_amendment_depth: each(-1, Int.min_value()) }
  expect Assembly(bylaws, five_members) fails :max_amendment_depth
}

test "bylaws can't let a minority decide" {
  third = Majority { ..simple, denominator: 3 }
  expect Assembly(Bylaws { ..usual, closure_majority: third }, five_members) fails :closure_majority
  expect Assembly(
    Bylaws { ..usual, ordinary_majority: third },
    five_members,
  ) fails :ordinary_majority
  expect Assembly(Bylaws { ..usual, special_majority: third }, five_members) fails :special_majority
}

test "bylaws can't make a special motion easier to adopt than an ordinary one" {
  expect with_majorities(two_thirds_present, simple) fails :special_majority
  expect with_majorities(
    Majority { ..two_thirds_cast, comparison: :more_than },
    Majority { ..two_thirds_cast, numerator: 4, denominator: 6 },
  ) fails :special_majority
  expect with_majorities(
    Majority { ..simple, base: :members_present },
    two_thirds_cast,
  ) fails :special_majority
}

test "a special majority may be as high as the ordinary one, or higher" {
  _ = with_majorities(simple, two_thirds_present)
  _ = with_majorities(simple, Majority {
    ..simple,
    numerator: 2,
    denominator: 4,
    base: :members_present,
  })

  _ = with_majorities(two_thirds_present, two_thirds_present)
}

test "the ordinary and special majorities are compared exactly, however large their numbers" {
  most = Int.max_value()
  lower = Majority { ..two_thirds_present, numerator: most - 2, denominator: most - 1 }
  higher = Majority { ..two_thirds_present, numerator: most - 1, denominator: most }
  _ = with_majorities(lower, higher)
  expect with_majorities(higher, lower) fails :special_majority
}
