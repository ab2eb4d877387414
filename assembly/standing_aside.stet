// Members who won't vote on a motion or its amendments, and which voters that leaves.

part of chair

// Reports that a member, who may be absent, won't vote on the motion or on any amendment to it.
// There may be questions above it. Doing so again changes nothing, and there's no way back.
export fn Assembly.stand_aside(edit self, member: Member, motion: QuestionId) fails Refusal {
  claim succeeds
    == (@attendance.roll.has(member)
      and (old self).question_at(0)?.id == motion
      and old @floor is not :voting(_))

  // **Standing aside.**
  claim if succeeds {
    every other: Member {
      @is_standing_aside(other) == (other == member or (old self).is_standing_aside(other))
    }
  }

  // **Standing aside.** No speech ends, and no hand, turn or other motion is touched.
  claim identical(self, Assembly { ..old self, stack: @stack })
  claim stacks_agree_on(old @stack, @stack, business => Business { ..business, role: :subsidiary })

  if not @attendance.roll.has(member) { fail :not_a_member }
  if @stack.first()?.question.id != motion { fail :not_the_motion }
  @check_not_voting()
  match edit @stack[0].role {
    :main(members) => members.add(member)
    :subsidiary => never
  }
}

// Returns whether a member stands aside from the motion on the stack, if there is one.
export fn Assembly.is_standing_aside(self, member: Member) -> Bool {
  claim result == (@depth() > 0 and @stack[0].members_aside().has(member))

  standing_aside(@stack) is some(members) and members.has(member)
}

// Returns the members who stand aside from a stack's motion, if it has one.
fn standing_aside(stack: [Business]) -> read Set<Member>? {
  if stack.first() is some(motion) and motion.role is :main(members) { members } else { none }
}

// The same, if they have no ballot on the pending question. Standing aside doesn't cover a closure
// or a postponement.
fn left_out_of_vote(stack: [Business]) -> read Set<Member>? {
  pending = try stack.last()
  if pending.question.purpose.is_procedural() { none } else { standing_aside(stack) }
}

// Returns the voters that the pending question would have, if its vote opened now.
fn Assembly.voters(self) -> Set<Member> {
  claim every member: Member { result.has(member) == @may_vote(member) }
  claim result.size == @voter_count()

  left_out = left_out_of_vote(@stack) else return @attendance.present
  @attendance.present_without(left_out)
}

fn Assembly.voter_count(self) -> Int {
  left_out = left_out_of_vote(@stack) else return @present_count()
  @attendance.present_count_without(left_out)
}

// Returns whether so many stand aside that the motion and its amendments can never be voted on.
fn Assembly.is_hopeless(self) -> Bool {
  claim result == (@stack.size > 0 and not @roll_could_decide())

  left_out = standing_aside(@stack) else return false
  lowest_quorum = @bylaws.second_call_quorum else @bylaws.quorum
  @attendance.roll_size_without(left_out) < lowest_quorum
}

// ---- Terms for the claims ----

spec fn Business.members_aside(self) -> Set<Member> {
  if @role is :main(members) { members } else { Set() }
}

spec fn Assembly.may_vote(self, member: Member) -> Bool {
  @attendance.present.has(member)
    and not (@is_motion_or_amendment_pending() and @is_standing_aside(member))
}

spec fn Assembly.voters_missing(self) -> Int {
  if @is_motion_or_amendment_pending() {
    @quorum() - @attendance.present.difference(@stack[0].members_aside()).size
  } else {
    @members_missing()
  }
}

// Whether the motion and its amendments would have enough voters if the whole roll came, under
// either of the bylaws' quorums.
spec fn Assembly.roll_could_decide(self) -> Bool {
  motion = @stack.first() else return false
  voters = @attendance.roll.difference(motion.members_aside()).size
  voters >= @bylaws.quorum or (@bylaws.second_call_quorum is some(lower) and voters >= lower)
}
