// Moving a motion and making it special, seconding a question, and who may move on one.

part of chair

// Reports a motion, which is in order when nothing is pending or due to be resumed. `matter` is one
// of Matter's constants.
export fn Assembly.move(
  edit self,
  mover: Member,
  words: [u8],
  matter: Int = Int(Matter.ordinary),
) -> QuestionId fails Refusal {
  claim succeeds
    == (@is_present(mover)
      and (old self).depth() == 0
      and not (old self).is_resumption_due()
      and says_something(words)
      and (matter == Int(Matter.ordinary) or matter == Int(Matter.special)))

  // **Faithful wording.**
  claim if succeeds {
    @depth() == 1
      and @pending() is some(moved)
      and moved.id == result
      and moved.mover == mover
      and moved.purpose is :motion(recorded)
      and Int(recorded) == matter
      and moved.wording.bytes == words
  }

  @check_present(mover)
  if not @stack.is_empty() { fail :business_pending }
  if @motion_due_back() is not none { fail :resumption_due }
  wording = read_words(words)
  if is_blank(wording) { fail :blank_motion }
  @push_question(mover, :motion(read_matter(matter)), wording)
}

// Reports that the motion now needs the special majority, as when it's amended into a merger. There
// may be questions above it. Doing so again changes nothing.
export fn Assembly.mark_special(edit self, question: QuestionId) fails Refusal {
  claim succeeds
    == ((old self).question_at(0)?.id == question
      and not ((old self).is_pending(question) and old @floor is :voting(_)))

  // **Majority.** The motion is special, and no question changes in any other way.
  claim if succeeds {
    every level, business in @stack {
      before = (old @stack)[level].question
      business.question
        == if level == 0 { Question { ..before, purpose: :motion(:special) } } else { before }
    }
  }

  if @stack.first()?.question.id != question { fail :not_the_motion }
  if @stack.size == 1 { @check_not_voting() }
  @stack[0].question.purpose = :motion(:special)
  prove every level, business in @stack {
    words = business.question.wording.bytes
    motion_from(@stack, level, words) == motion_from(old @stack, level, words)
  } by {
    matter_changes_no_word(
      questions_in((old @stack)[..level]),
      questions_in(@stack[..level]),
      business.question.purpose,
      business.question.wording.bytes,
    )
  }
}

// Reports that a member seconds the pending question. Doing so again changes nothing.
export fn Assembly.second(edit self, member: Member, question: QuestionId) fails Refusal {
  claim succeeds
    == (@is_present(member)
      and @is_pending(question)
      and @pending()?.mover != member
      and @floor is not :voting(_))

  // **Counted once.** Each member's second counts once, and for just this question.
  claim if succeeds {
    every level, business in @stack {
      every other: Member {
        is_this_second = other == member and business.question.id == question
        business.seconders.has(other)
          == (is_this_second or (old @stack)[level].seconders.has(other))
      }
    }
  }

  @check_present(member)
  top = @pending_level(question)
  @check_not_voting()
  if member == @stack[top].question.mover { fail :own_question }
  @stack[top].seconders.add(member)
}

// Returns a question's level, if this member may move another question on it.
fn Assembly.level_to_move_on(self, mover: Member, question: QuestionId) -> Size fails Refusal {
  @check_present(mover)
  top = @pending_level(question)
  @check_no_interruption(mover)
  if not @is_seconded(@stack[top]) { fail :needs_seconds }
  if (@stack[top].unseconded.get(mover) else 0) >= max_unseconded { fail :too_many_unseconded }
  top
}

fn Assembly.is_seconded(self, business: Business) -> Bool {
  business.seconders.size >= @bylaws.seconds_needed
}

// ---- Terms for the claims ----

spec fn Assembly.seconds_missing(self) -> Int {
  if @stack.last() is some(pending) { @bylaws.seconds_needed - pending.seconders.size } else { 0 }
}

spec fn Assembly.may_move_on(self, mover: Member, question: QuestionId) -> Bool {
  @is_pending(question)
    and @seconds_missing() <= 0
    and @may_step_in(mover)
    and @has_moves_left(mover)
    and @stack[@stack.size - 1].debate.status is :open
}
