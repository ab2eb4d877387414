// Who's present, and whether they make a quorum.

part of chair

// Reports that a member is here, in the room or remotely. A second connection changes nothing.
export fn Assembly.arrive(edit self, member: Member) fails Refusal {
  // **Counted once.**
  claim succeeds == @attendance.roll.has(member)
  claim if succeeds {
    @is_present(member)
      and @present_count()
        == (old self).present_count() + (if (old self).is_present(member) { 0 } else { 1 })
  }

  claim every other: Member {
    other == member or @is_present(other) == (old self).is_present(other)
  }

  @attendance.arrive(member)
}

// Reports that a member has gone. For a remote member, that's when their last connection closes.
export fn Assembly.leave(edit self, member: Member) fails Refusal {
  // **Counted once.**
  claim succeeds == @attendance.roll.has(member)
  claim every other: Member {
    @is_present(other) == (other != member and (old self).is_present(other))
  }

  // **Speeches.**
  claim if old @floor is :speaking(speaker) and speaker != member { identical(@floor, old @floor) }

  was_speaking = @has_floor(member)
  @attendance.leave(member)
  if was_speaking { @floor = :free }
}

// Reports that the bylaws' waiting time has passed, so that their lower quorum applies from now on.
export fn Assembly.begin_second_call(edit self) fails Refusal {
  // **Quorum.**
  claim if @bylaws.second_call_quorum is some(lower) {
    succeeds and @quorum() == lower
  } else {
    fails
  }

  if @bylaws.second_call_quorum is none { fail :no_second_call }
  @is_second_call = true
}

// Returns whether a member has arrived, and hasn't left since.
export fn Assembly.is_present(self, member: Member) -> Bool { @attendance.present.has(member) }

// Returns how many members are present.
export fn Assembly.present_count(self) -> Int { @attendance.present.size }

// Returns how many members must be present for a vote to open now.
export fn Assembly.quorum(self) -> Int {
  if @is_second_call and @bylaws.second_call_quorum is some(lower) { lower } else { @bylaws.quorum }
}

fn Assembly.has_quorum(self) -> Bool { @present_count() >= @quorum() }

fn Assembly.check_present(self, member: Member) fails Refusal {
  if not @attendance.roll.has(member) { fail :not_a_member }
  if not @is_present(member) { fail :not_present }
}

// ---- Terms for the claims ----

spec fn Assembly.members_missing(self) -> Int { @quorum() - @attendance.present.size }
