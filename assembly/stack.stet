// The stack of unsettled questions. The motion is at level 0, and the pending question is on top.

part of chair

// Only the motion has members who stand aside. They're kept in the stack, so they leave and come
// back with it. A field of Assembly would also change the size of the C server's chair_Assembly.
type Role =
  // The motion, with the members who stand aside from it and its amendments.
  | main(Set<Member>)
  // An amendment, a closure or a postponement.
  | subsidiary

// A question that hasn't been settled, and how far it has come.
type Business {
  question: Question,
  role: Role,
  seconders: Set<Member> = Set(),
  debate: Debate,
  // How many of each member's questions on this one were dropped or withdrawn without their
  // seconds.
  unseconded: Map<Member, Int> = Map(),
}

// Returns how many questions haven't been settled.
export fn Assembly.depth(self) -> Int { @stack.size }

// Returns a copy of a question from the stack, where the motion is at level 0.
export fn Assembly.question_at(self, level: Int) -> Question? {
  claim if 0 <= level < @stack.size { result == @stack[level].question } else { result is none }

  (try @stack.get(level)).question
}

// Returns a copy of the question that has to be settled first.
export fn Assembly.pending(self) -> Question? {
  // **Amendments first.**
  claim result == @stack.last()?.question

  @question_at(@depth() - 1)
}

fn Assembly.push_question(edit self, mover: Member, purpose: Purpose, wording: Str) -> QuestionId {
  proved require if purpose is :amendment(_) { @stack.size <= @bylaws.max_amendment_depth }
  proved require if @stack.last() is some(pending) {
    may_lie_on(purpose, pending.question, @stack[0].question) and @seconds_missing() <= 0
  } else {
    purpose is :motion(_)
  }

  proved require not purpose.is_motion_or_amendment()
    or says_something(motion_with(questions_in(@stack), purpose, wording.bytes))

  @floor = :free
  @questions_moved += 1
  question = Question { id: @questions_moved, mover, purpose, wording }
  role: Role = if purpose is :motion(_) { :main(Set()) } else { :subsidiary }
  debate = Debate(if purpose.is_procedural() { :undebatable } else { :open })
  @stack.push(Business { question, role, debate })
  @questions_moved
}

// Returns where a question is in the stack, if it's the pending one.
fn Assembly.pending_level(self, question: QuestionId) -> Size fails Refusal {
  pending = @stack.last() else fail :not_pending
  if pending.question.id != question { fail :not_pending }
  @stack.size - 1
}

fn Assembly.level_of(self, question: QuestionId) -> Size fails Refusal {
  @stack.find_where(business => business.question.id == question) else fail :not_on_stack
}

// ---- Terms for the claims ----

spec fn is_well_stacked(stack: [Business], bylaws: Bylaws) -> Bool {
  every level, business in stack {
    Business { question, role, seconders, debate, .. } = business

    // **Amendments first.** An amendment lies directly on the wording that it was written for.
    is_in_place = if level == 0 {
      question.purpose is :motion(_)
    } else {
      may_lie_on(question.purpose, stack[level - 1].question, stack[0].question)
    }

    is_in_place
      and (role is :main(_)) == (level == 0)
      // Amendments are never stacked deeper than the bylaws allow.
      and (question.purpose is not :amendment(_) or level <= bylaws.max_amendment_depth)
      // **Movers.** A mover never supplies their own second.
      and not seconders.has(question.mover)
      // Nothing is moved on a question that could still be dropped for lack of seconds.
      and (seconders.size >= bylaws.seconds_needed
        or (level == stack.size - 1 and not business.has_adopted_closure()))
      // Nobody waits to speak on a closure or a postponement, so dropping one silences nobody.
      and question.purpose.is_motion_or_amendment() == (debate.status is not :undebatable)
      // No id is there twice.
      and every under in 0..level { stack[under].question.id < question.id }
  }
}

spec fn may_lie_on(purpose: Purpose, under: Question, motion: Question) -> Bool {
  under.purpose.is_motion_or_amendment() and match purpose {
    :motion(_) => false
    :amendment(passage) => under.has_passage(passage)
    :closure(question) => under.id == question
    :postponement(question) => motion.id == question
  }
}

// Whether two stacks are the same in one respect, at each level that they both have.
spec fn stacks_agree_on<T: Exact>(
  before: [Business],
  after: [Business],
  respect: fn(Business) -> T,
) -> Bool {
  every level in 0..min(before.size, after.size) {
    identical(respect(after[level]), respect(before[level]))
  }
}

spec fn Assembly.is_pending(self, question: QuestionId) -> Bool {
  @stack.last() is some(pending) and pending.question.id == question
}

spec fn Assembly.is_motion_or_amendment_pending(self) -> Bool {
  @stack.last() is some(pending) and pending.question.purpose.is_motion_or_amendment()
}

spec fn questions_in(stack: [Business]) -> [Question] { stack.map(business => business.question) }
