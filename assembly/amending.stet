// Amendments, and how they would change the wording under them. `close_vote` applies one that's
// adopted.

part of chair

// Returns where the pending question has these exact bytes, if that's in just one place.
export fn Assembly.find_passage(self, question: QuestionId, words: [u8]) -> Passage fails Refusal {
  claim succeeds
    == (@pending() is some(pending)
      and pending.id == question
      and words.utf8() is not none
      and pending.says_once(words))

  // **Faithful wording.** The passage is just these words, in the question as it reads now.
  claim if succeeds {
    @pending() is some(pending)
      and result.question == question
      and result.revision == pending.revision
      and pending.has_passage(result)
      and pending.wording.bytes[result.start..result.end] == words
  }

  @stack[@pending_level(question)].question.find_passage(read_words(words))
}

// Reports an amendment, which would put `words` in place of a passage of the pending question. It
// becomes the pending question itself.
export fn Assembly.amend(edit self, mover: Member, passage: Passage, words: [u8]) -> QuestionId
    fails Refusal {
  claim succeeds == (old self).may_amend(mover, passage, words)

  // **Faithful wording.**
  claim if succeeds {
    @depth() == (old self).depth() + 1
      and @pending() is some(moved)
      and moved.id == result
      and moved.mover == mover
      and moved.purpose == :amendment(passage)
      and moved.wording.bytes == words
  }

  top = @level_to_move_on(mover, passage.question)
  @stack[top].debate.check_open()
  if top >= @bylaws.max_amendment_depth { fail :too_many_amendments }
  if passage.revision != @stack[top].question.revision { fail :wording_changed }
  if not @stack[top].question.has_passage(passage) { fail :no_such_passage }
  wording = read_words(words)
  if is_blank(@motion_if_all_adopted(@stack[top].question.reworded(passage, wording))) {
    fail :blank_motion
  }

  @push_question(mover, :amendment(passage), wording)
}

// If an amendment is pending, returns how the question under it would read once it's adopted.
export fn Assembly.wording_if_adopted(self) -> Text? {
  // **Faithful wording.** Members are shown just what their vote would do.
  claim if @pending() is some(moved) and moved.purpose is :amendment(passage) {
    before = @stack[@stack.size - 2].question.wording.bytes
    result is some(after)
      and after.bytes == before[..passage.start] + moved.wording.bytes + before[passage.end..]
  } else {
    result is none
  }

  pending = (try @stack.last()).question
  :amendment(passage) = pending.purpose else return none
  @stack[@stack.size - 2].question.reworded(passage, pending.wording)
}

// Returns how the motion would read if the pending question had this wording, and every amendment
// in the stack were adopted.
fn Assembly.motion_if_all_adopted(self, take pending_wording: Text) -> Text {
  spec motion = motion_from(@stack, @stack.size - 1, (old pending_wording).bytes)
  claim result.bytes == motion

  var wording = pending_wording
  for level, business in reverse @stack {
    invariant motion_from(@stack, level - 1, wording.bytes) == motion

    if business.question.purpose is :amendment(passage) {
      wording = @stack[level - 1].question.reworded(passage, wording)
    }
  }

  wording
}

// ---- Terms for the claims ----

spec fn Assembly.may_amend(self, mover: Member, passage: Passage, words: [u8]) -> Bool {
  pending = @stack.last() else return false
  amendments_stacked = @stack.size - 1
  @may_move_on(mover, passage.question)
    and amendments_stacked + 1 <= @bylaws.max_amendment_depth
    and pending.question.has_passage(passage)
    and is_utf8(words)
    and says_something(motion_with(questions_in(@stack), :amendment(passage), words))
}

// Whether the motion says something, whichever of its amendments are adopted.
spec fn is_never_blank(stack: [Business]) -> Bool {
  (stack.is_empty() or says_something(stack[0].question.wording.bytes))
    and every level, business in stack {
      not business.question.purpose.is_motion_or_amendment()
        or says_something(motion_from(stack, level, business.question.wording.bytes))
    }
}

// The motion's wording, if a question with these words were adopted, and then each amendment under
// it were too.
spec fn motion_with(under: [Question], purpose: Purpose, words: [u8]) -> [u8] {
  amended = under.last() else return words
  before = amended.wording.bytes
  if purpose is :amendment(passage) and 0 <= passage.start <= passage.end <= before.size {
    motion_with(
      under[..under.size - 1],
      amended.purpose,
      before[..passage.start] + words + before[passage.end..],
    )
  } else {
    motion_with(under[..under.size - 1], amended.purpose, words)
  }
}

// The same, if the question at this level of the stack had these words.
spec fn motion_from(stack: [Business], level: Int, words: [u8]) -> [u8] {
  business = stack.get(level) else return words
  motion_with(questions_in(stack[..level]), business.question.purpose, words)
}

// Amendments give the same wording, whether the motion under them is ordinary or special.
proof fn matter_changes_no_word(
  before: [Question],
  after: [Question],
  purpose: Purpose,
  words: [u8],
) {
  require before.size == after.size
  require every level, question in before {
    after[level].wording == question.wording
      and (level == 0 or after[level].purpose == question.purpose)
  }

  claim motion_with(after, purpose, words) == motion_with(before, purpose, words)

  if before.last() is some(amended) {
    top = before.size - 1
    wording = amended.wording.bytes
    if purpose is :amendment(passage) and 0 <= passage.start <= passage.end <= wording.size {
      reworded = wording[..passage.start] + words + wording[passage.end..]
      matter_changes_no_word(before[..top], after[..top], amended.purpose, reworded)
    } else {
      matter_changes_no_word(before[..top], after[..top], amended.purpose, words)
    }
  }
}
