// Postponing a motion with its amendments, by vote or for want of a quorum, and resuming it.

part of chair

// Why a motion was last postponed.
pub type Cause = by_vote | for_want_of_quorum

// The motion is the first question, and its unsettled amendments follow as they lay on the stack.
pub data PostponedMotion { cause: Cause, questions: List<Question> }

// The whole stack, as it was when its motion was postponed.
type PostponedStack { cause: Cause, stack: List<Business> }
  claim @stack.size > 0

fn PostponedStack.motion_id(self) -> QuestionId { @stack[0].question.id }

// Reports a motion to postpone the motion with its amendments. It names the pending question, and
// is voted on without being debated.
export fn Assembly.move_postponement(edit self, mover: Member, question: QuestionId) -> QuestionId
    fails Refusal {
  claim succeeds
    == ((old self).is_pending(question)
      and (old self).is_motion_or_amendment_pending()
      and (old self).seconds_missing() <= 0
      and (old self).may_step_in(mover)
      and (old self).has_moves_left(mover)
      and @members_missing() <= 0)

  claim if succeeds {
    @depth() == (old self).depth() + 1
      and @pending() is some(moved)
      and moved.id == result
      and moved.mover == mover
      and moved.purpose == :postponement(@stack[0].question.id)
      and moved.wording.is_empty()
  }

  top = @level_to_move_on(mover, question)
  if @stack[top].question.purpose.is_procedural() { fail :not_postponable }
  if not @has_quorum() { fail :no_quorum }
  @push_question(mover, :postponement(@stack[0].question.id), "")
}

// Postpones the motion with its amendments, in place of waiting for a quorum. It names the pending
// question.
export fn Assembly.postpone_without_quorum(edit self, question: QuestionId) fails Refusal {
  // **Postponed by vote.**
  claim succeeds
    == ((old self).is_pending(question)
      and (old self).is_motion_or_amendment_pending()
      and (old self).next() is :await_quorum(_))

  // **Kept whole.**
  claim if succeeds {
    @depth() == 0 and is_listed_last(old @postponed, @postponed, :for_want_of_quorum, old @stack)
  }

  top = @level_ready_for_vote(question)
  if @stack[top].question.purpose.is_procedural() { fail :not_postponable }
  if @has_quorum() { fail :quorum_present }
  @postpone_stack(:for_want_of_quorum)
}

// Returns how many motions are postponed.
export fn Assembly.postponed_count(self) -> Int { @postponed.size }

// Returns a copy of a postponed motion. They're in the order of their latest postponement, from 0.
export fn Assembly.postponed_at(self, position: Int) -> PostponedMotion? {
  claim if @postponed.get(position) is some(kept) {
    result is some(shown)
      and shown.cause == kept.cause
      and shown.questions == questions_in(kept.stack)
  } else {
    result is none
  }

  PostponedStack { cause, stack } = try @postponed.get(position)
  PostponedMotion { cause, questions: stack.map(business => business.question) }
}

// Brings back a postponed motion with its amendments, when nothing is pending. It takes no vote and
// no quorum.
export fn Assembly.resume(edit self, motion: QuestionId) fails Refusal {
  claim succeeds
    == ((old self).depth() == 0
      and (not (old self).is_resumption_due() or (old self).comes_back_first(motion))
      and any kept in old @postponed { kept.motion_id() == motion })

  // **Kept whole.** The stack is just as it left, and the rest of the list stays as it was.
  claim if succeeds { @question_at(0)?.id == motion }
  claim if succeeds {
    any position, kept in old @postponed {
      kept.motion_id() == motion
        and identical(@stack, kept.stack)
        and identical(@postponed, (old @postponed)[..position] + (old @postponed)[position + 1..])
    }
  }

  if not @stack.is_empty() { fail :business_pending }
  position = @postponed.find_where(kept => kept.motion_id() == motion) else fail :not_postponed
  if @motion_due_back() is some(due) and due != motion { fail :resumption_due }
  @stack = @postponed.remove(position).stack
}

// Moves the whole stack to the end of the list.
fn Assembly.postpone_stack(edit self, cause: Cause) {
  proved require @stack.size > 0 and @floor is :free

  @postponed.push(PostponedStack { cause, stack: replace(edit @stack, []) })
}

// Returns the motion that has to be resumed now, if any.
fn Assembly.motion_due_back(self) -> QuestionId? {
  if not @stack.is_empty() or not @has_quorum() { return none }
  (try @postponed.first_where(kept => kept.cause is :for_want_of_quorum)).motion_id()
}

// ---- Terms for the claims ----

spec fn share_no_id(stack: [Business], other_stack: [Business]) -> Bool {
  every business in stack {
    every other in other_stack { business.question.id != other.question.id }
  }
}

// Whether the list has gained this stack at its end, and is otherwise as it was.
spec fn is_listed_last(
  before: [PostponedStack],
  after: [PostponedStack],
  cause: Cause,
  stack: [Business],
) -> Bool {
  after.last() is some(kept)
    and kept.cause == cause
    and identical(kept.stack, stack)
    and identical(after[..after.size - 1], before)
}

spec fn Assembly.is_resumption_due(self) -> Bool {
  @members_missing() <= 0 and any kept in @postponed { kept.cause is :for_want_of_quorum }
}

// **Coming back first.** Whether this is the earliest motion on the list that was postponed for
// want of a quorum.
spec fn Assembly.comes_back_first(self, motion: QuestionId) -> Bool {
  any position, kept in @postponed {
    kept.motion_id() == motion
      and kept.cause is :for_want_of_quorum
      and every earlier in 0..position { @postponed[earlier].cause is :by_vote }
  }
}
