// Who belongs to the cooperative, and which of them are at the assembly now.

import ./refusal { Refusal }

// The server's own number for a member. It names a person, and not a connection.
pub type Member = Int

pub type Attendance { pub readonly roll: Set<Member>, pub readonly present: Set<Member> }
  // **Counted once.** Only members count toward the quorum.
  claim every member in @present { @roll.has(member) }

pub fn Attendance.new(roll: [Member]) -> Attendance {
  claim every member: Member { result.roll.has(member) == roll.has(member) }
  claim result.present.size == 0

  Attendance { roll: Set.of(roll), present: Set() }
}

pub fn Attendance.arrive(edit self, member: Member) fails Refusal {
  if not @roll.has(member) { fail :not_a_member }
  @present.add(member)
}

pub fn Attendance.leave(edit self, member: Member) fails Refusal {
  if not @roll.has(member) { fail :not_a_member }
  _ = @present.swap_remove(member)
}

// Returns who's present, apart from these members.
pub fn Attendance.present_without(self, left_out: Set<Member>) -> Set<Member> {
  claim every member: Member {
    result.has(member) == (@present.has(member) and not left_out.has(member))
  }

  claim result.size == @present_count_without(left_out)

  var rest = copy @present
  for member in left_out { rest.swap_remove(member) }
  rest
}

// Returns how many are present, apart from these members. Its time depends only on how many are
// left out.
pub fn Attendance.present_count_without(self, left_out: Set<Member>) -> Int {
  claim result == @present.difference(left_out).size

  @present.size - left_out.count(member => @present.has(member))
}

// Returns how many are on the roll, apart from these members.
pub fn Attendance.roll_size_without(self, left_out: Set<Member>) -> Int {
  proved require @roll.has_all(left_out)
  claim result == @roll.difference(left_out).size

  @roll.size - left_out.size
}
