// Ending the pending question without a vote, when the chair drops it or its mover withdraws it.

part of chair

// How many times a member may move on one question and go without seconds.
const max_unseconded = 2

// Drops the pending question, once the chair has waited long enough for its seconds. A seconded
// closure or postponement can be dropped too, while the quorum is missing and no vote is open. A
// seconded motion or amendment can be dropped only when `next` says to.
export fn Assembly.drop_question(edit self, question: QuestionId) fails Refusal {
  // **Dropped only if hopeless.**
  claim succeeds
    == ((old self).is_pending(question)
      and ((old self).next() is :await_seconds(_) | :drop_question(_)
        or (not (old self).is_motion_or_amendment_pending()
          and @members_missing() > 0
          and old @floor is not :voting(_))))

  // **Amendments first.**
  claim if succeeds { @depth() == (old self).depth() - 1 }

  // **No stalling alone.**
  claim if succeeds { (old self).counts_only_if_unseconded(@stack) }

  top = @pending_level(question)
  @check_floor_is_free()
  if @is_seconded(@stack[top]) and not @may_drop_seconded(@stack[top].question.purpose) {
    fail :already_seconded
  }

  @discard_pending()
}

// Reports that the mover takes back the pending question.
export fn Assembly.withdraw(edit self, member: Member, question: QuestionId) fails Refusal {
  // **No escape by withdrawing.**
  claim succeeds
    == ((old self).may_step_in(member)
      and (old self).pending() is some(pending)
      and pending.id == question
      and pending.mover == member
      and pending.revision <= 0
      and not (old @stack)[old @stack.size - 1].has_adopted_closure()
      and ((old self).seconds_missing() > 0
        or every other: Member { other == member or not (old self).is_waiting(other) }))

  // **Amendments first.**
  claim if succeeds { @depth() == (old self).depth() - 1 }

  // **No stalling alone.**
  claim if succeeds { (old self).counts_only_if_unseconded(@stack) }

  @check_present(member)
  top = @pending_level(question)
  @check_no_interruption(member)
  Business { question: pending, debate, .. } = @stack[top]
  if member != pending.mover { fail :not_the_mover }
  if pending.revision > 0 { fail :already_amended }
  if debate.status is :closed_by_vote { fail :closure_adopted }
  others_are_waiting = debate.hands.any(other => other != member and @is_present(other))
  if @is_seconded(@stack[top]) and others_are_waiting { fail :speakers_waiting }
  @floor = :free
  @discard_pending()
}

// Returns whether the chair may drop the pending question, which has this purpose, in spite of its
// seconds.
fn Assembly.may_drop_seconded(self, purpose: Purpose) -> Bool {
  // Without a quorum, a closure or a postponement can't be voted on. Left pending, it would stop
  // the debate under it with no majority.
  if purpose.is_procedural() { return not @has_quorum() }

  // A motion or an amendment can wait for more members, unless the whole roll has too few who may
  // vote on it. Even then, `next` lets its speakers go first.
  @next() is :drop_question(_)
}

// Takes the pending question off the stack without a vote. If it lacks its seconds, that counts
// against its mover, on the question under it.
fn Assembly.discard_pending(edit self) {
  proved require @stack.size > 0 and @floor is :free

  top = @stack.size - 1
  mover = @stack[top].question.mover
  if top > 0 and not @is_seconded(@stack[top]) { @stack[top - 1].unseconded.increment(mover) }
  @stack.truncate(top)
}

// ---- Terms for the claims ----

// **No stalling alone.** Whether fewer than two of a member's questions on this one have gone
// without their seconds.
spec fn Assembly.has_moves_left(self, member: Member) -> Bool {
  @stack.last() is some(pending) and (pending.unseconded.get(member) else 0) < 2
}

// Whether these questions, which were under the pending one, have the right counts once it's gone.
// If it lacked its seconds, its mover has one more on the last of them, and no other count changes.
spec fn Assembly.counts_only_if_unseconded(self, under: [Business]) -> Bool {
  under.size == @stack.size - 1 and every level, business in under {
    every member: Member {
      before = @stack[level].unseconded.get(member) else 0
      counts = level == under.size - 1 and @seconds_missing() > 0 and @pending()?.mover == member
      (business.unseconded.get(member) else 0)
        == if counts { min(before + 1, Int.max_value()) } else { before }
    }
  }
}
