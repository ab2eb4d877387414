// Keeps the order of business in a cooperative's assembly. The meeting server reports what happens,
// and keeps the connections, the clock and the minutes.

// A panic would abort the server in the middle of a meeting.
must only panic explicitly

import ./rules/attendance { Attendance, Member }
import ./rules/bylaws { BadBylaws, Bylaws }
import ./rules/refusal { Refusal }

// One meeting. Nothing else may use it while a call edits it.
pub type Assembly { bylaws: Bylaws, attendance: Attendance, is_second_call: Bool = false }
  // **Harmless refusals.**
  claim every pub method {
    if fails { identical(self, old self) }
  }
  // The bylaws and the roll are fixed, and only the second call changes the quorum.
  claim every pub method {
    @bylaws == old @bylaws and @attendance.roll == old @attendance.roll
  }
  claim every pub method except [begin_second_call] { @quorum() == (old self).quorum() }
  // **Counted once.** Nobody comes or goes unless the server says so.
  claim every pub method except [arrive, leave] { identical(@attendance, old @attendance) }

// Begins an assembly with nobody present. The roll lists everyone who may vote, and a member who's
// on it twice counts once.
export fn Assembly.new(bylaws: Bylaws, roll: [Member]) -> Assembly fails BadBylaws {
  claim if succeeds { result.bylaws == bylaws and result.quorum() == bylaws.quorum }
  claim if succeeds { result.present_count() == 0 }
  claim if succeeds {
    every member: Member { result.attendance.roll.has(member) == roll.has(member) }
  }

  attendance = Attendance(roll)
  bylaws.check(attendance.roll.size)
  Assembly { bylaws, attendance }
}

// Reports that a member is here, in the room or remotely. A second connection changes nothing.
export fn Assembly.arrive(edit self, member: Member) fails Refusal {
  // **Counted once.**
  claim succeeds == @attendance.roll.has(member)
  claim if succeeds {
    @is_present(member)
      and @present_count()
        == (old self).present_count() + (if (old self).is_present(member) { 0 } else { 1 })
  }

  claim every other: Member {
    other == member or @is_present(other) == (old self).is_present(other)
  }

  @attendance.arrive(member)
}

// Reports that a member has gone. For a remote member, that's when their last connection closes.
export fn Assembly.leave(edit self, member: Member) fails Refusal {
  claim every other: Member {
    @is_present(other) == (other != member and (old self).is_present(other))
  }

  @attendance.leave(member)
}

// Reports that the bylaws' waiting time has passed, so that their lower quorum applies from now on.
export fn Assembly.begin_second_call(edit self) fails Refusal {
  claim if @bylaws.second_call_quorum is some(lower) {
    succeeds and @quorum() == lower
  } else {
    fails
  }

  if @bylaws.second_call_quorum is none { fail :no_second_call }
  @is_second_call = true
}

// Returns whether a member has arrived, and hasn't left since.
export fn Assembly.is_present(self, member: Member) -> Bool { @attendance.present.has(member) }

// Returns how many members are present.
export fn Assembly.present_count(self) -> Int { @attendance.present.size }

// Returns how many members must be present for a vote to open now.
export fn Assembly.quorum(self) -> Int {
  if @is_second_call and @bylaws.second_call_quorum is some(lower) { lower } else { @bylaws.quorum }
}
