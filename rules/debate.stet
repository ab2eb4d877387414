// Who has spoken on one question, and who's waiting to.

import ./attendance { Member }
import ./refusal { Refusal }

pub type DebateStatus =
  | open
  // A closure on the question was adopted.
  | closed_by_vote
  // The question is a closure or a postponement, which is voted on without being debated.
  | undebatable

pub type Debate {
  // In the order they were raised. A hand stays up while its member is away, so that a dropped
  // connection doesn't cost them their place.
  pub readonly hands: List<Member>,
  pub readonly turns: Map<Member, Int>,
  pub readonly status: DebateStatus,
}
  claim @hands.all_distinct(member => member)
  claim every _, count in @turns { count >= 1 }
  claim if @status is not :open { @hands.is_empty() }

pub fn Debate.new(status: DebateStatus) -> Debate { Debate { hands: [], turns: Map(), status } }

pub fn Debate.close_by_vote(edit self) {
  @hands.clear()
  @status = :closed_by_vote
}

pub fn Debate.turns_taken(self, member: Member) -> Int { @turns.get(member) else 0 }

pub fn Debate.check_open(self) fails Refusal {
  if @status is not :open { fail :debate_closed }
}

pub fn Debate.raise_hand(edit self, member: Member, max_turns: Int?) fails Refusal {
  @check_open()
  if max_turns is some(limit) and @turns_taken(member) >= limit { fail :no_turns_left }
  if not @hands.has(member) { @hands.push(member) }
}

pub fn Debate.lower_hand(edit self, member: Member) { @hands.retain(other => other != member) }

pub fn Debate.begin_turn(edit self, member: Member) {
  @lower_hand(member)
  @turns.increment(member)
}

// Returns whoever has had the fewest turns, and of those, whoever asked first.
pub fn Debate.next_speaker(self, present: Set<Member>) -> Member? {
  @waiting(present).min_by(member => @turns_taken(member))
}

// Returns everyone who's waiting, in the order that they would be called.
pub fn Debate.speakers(self, present: Set<Member>) -> List<Member> {
  @waiting(present).sorted_by(member => @turns_taken(member))
}

fn Debate.waiting(self, present: Set<Member>) -> List<Member> {
  @hands.filter(member => present.has(member))
}
