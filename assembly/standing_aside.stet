// Members who won't vote on a motion or its amendments, and which voters that leaves.

part of chair

// Reports that a member, who may be absent, won't vote on the motion or on any amendment to it.
// There may be questions above it. Doing so again changes nothing, and there's no way back.
export fn Assembly.stand_aside(edit self, member: Member, motion: QuestionId) fails Refusal {
  claim succeeds
    == (@attendance.roll.has(member)
      and (old self).question_at(0)?.id == motion
      and old @floor is not :voting(_))

  // **Standing aside.**
  claim if succeeds {
    every other: Member {
      @is_standing_aside(other) == (other == member or (old self).is_standing_aside(other))
    }
  }

  // **Still a member.** No speech ends, and no hand, turn or other motion is touched.
  claim identical(self, Assembly { ..old self, stack: @stack })
  claim stacks_agree_on(old @stack, @stack, business => Business {
    ..business,
    standing_aside: Set(),
  })

  if not @attendance.roll.has(member) { fail :not_a_member }
  if @stack.first()?.question.id != motion { fail :not_the_motion }
  @check_not_voting()
  @stack[0].standing_aside.add(member)
}

// Returns whether a member stands aside from the motion on the stack, if there is one.
export fn Assembly.is_standing_aside(self, member: Member) -> Bool {
  claim result == (@depth() > 0 and @stack[0].standing_aside.has(member))

  @stack.first() is some(motion) and motion.standing_aside.has(member)
}

// Returns whether the pending question is the motion or an amendment, which standing aside covers.
fn Assembly.is_on_substance(self) -> Bool {
  @stack.last() is some(pending) and not pending.question.purpose.is_procedural()
}

// Returns the voters that the pending question would have, if its vote opened now.
fn Assembly.voters(self) -> Set<Member> {
  claim every member: Member { result.has(member) == @may_vote(member) }
  claim result.size == @voter_count()

  if not @is_on_substance() { return @attendance.present }
  @attendance.present_without(@stack[0].standing_aside)
}

fn Assembly.voter_count(self) -> Int {
  if not @is_on_substance() { return @present_count() }
  @attendance.present_count_without(@stack[0].standing_aside)
}

// Returns whether so many stand aside that the motion and its amendments can never be voted on.
fn Assembly.is_hopeless(self) -> Bool {
  claim result == (@stack.size > 0 and not @roll_could_decide())

  motion = @stack.first() else return false
  lowest_quorum = @bylaws.second_call_quorum else @bylaws.quorum
  @attendance.roll_size_without(motion.standing_aside) < lowest_quorum
}

// ---- Terms for the claims ----

spec fn Assembly.may_vote(self, member: Member) -> Bool {
  @attendance.present.has(member)
    and not (@is_motion_or_amendment_pending() and @is_standing_aside(member))
}

spec fn Assembly.voters_missing(self) -> Int {
  if @is_motion_or_amendment_pending() {
    @quorum() - @attendance.present.difference(@stack[0].standing_aside).size
  } else {
    @members_missing()
  }
}

// Whether the motion and its amendments would have enough voters if the whole roll came, under
// either of the bylaws' quorums.
spec fn Assembly.roll_could_decide(self) -> Bool {
  motion = @stack.first() else return false
  voters = @attendance.roll.difference(motion.standing_aside).size
  voters >= @bylaws.quorum or (@bylaws.second_call_quorum is some(lower) and voters >= lower)
}
