// Who belongs to the cooperative, and which of them are at the assembly now.

import ./refusal { Refusal }

// The server's own number for a member. It names a person, and not a connection.
pub type Member = Int

pub type Attendance { pub readonly roll: Set<Member>, pub readonly present: Set<Member> }
  // **Counted once.** Only members count toward the quorum.
  claim every member in @present { @roll.has(member) }

pub fn Attendance.new(roll: [Member]) -> Attendance {
  claim every member: Member { result.roll.has(member) == roll.has(member) }
  claim result.present.size == 0

  Attendance { roll: Set.of(roll), present: Set() }
}

pub fn Attendance.arrive(edit self, member: Member) fails Refusal {
  if not @roll.has(member) { fail :not_a_member }
  @present.add(member)
}

pub fn Attendance.leave(edit self, member: Member) fails Refusal {
  if not @roll.has(member) { fail :not_a_member }
  _ = @present.swap_remove(member)
}
