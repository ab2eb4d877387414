// Raised hands, the order of speakers, who has the floor, and moving to close debate.

part of chair

// Speeches are numbered from 1 through the whole assembly, and no number is used twice.
pub type SpeechId = Int

// Reports that a member wants to speak on a question, which may be anywhere in the stack. A hand
// that's already up keeps its place.
export fn Assembly.raise_hand(edit self, member: Member, question: QuestionId) fails Refusal {
  claim succeeds == (old self).may_raise_hand(member, question)
  claim if succeeds {
    any business in @stack {
      business.question.id == question and business.debate.hands.has(member)
    }
  }

  // **New voices first.** A new hand goes behind the others, and no other hand moves.
  claim if succeeds {
    every level, business in @stack {
      before = (old @stack)[level].debate.hands
      is_new = business.question.id == question and not before.has(member)
      business.debate.hands == if is_new { before + [member] } else { before }
    }
  }

  @check_present(member)
  level = @level_of(question)
  if level == @stack.size - 1 { @check_not_voting() }
  @stack[level].debate.raise_hand(member, @bylaws.max_turns)
}

// Reports that a member no longer wants to speak on a question, whether or not their hand is up.
export fn Assembly.lower_hand(edit self, member: Member, question: QuestionId) fails Refusal {
  claim succeeds
    == (@is_present(member) and any business in old @stack { business.question.id == question })

  // **New voices first.**
  claim if succeeds { only_hand_lowered(old @stack, @stack, member, question) }

  @check_present(member)
  level = @level_of(question)
  @stack[level].debate.lower_hand(member)
}

// Returns those who are present and waiting to speak on the pending question, with the next first.
export fn Assembly.speakers(self) -> List<Member> {
  claim every member: Member { result.has(member) == @is_waiting(member) }
  claim result.all_distinct(member => member)
  claim every later in 0..result.size {
    every earlier in 0..later { @goes_ahead_of(result[earlier], result[later]) }
  }

  // **New voices first.** Nobody who has spoken is listed above someone who hasn't.
  claim every later in 0..result.size {
    every earlier in 0..later {
      if @has_spoken(result[earlier]) { @has_spoken(result[later]) }
    }
  }

  // The chair is told to call the member at the top of the list.
  claim if @next() is :give_floor(speaker) { result.first() == speaker }

  pending = @stack.last() else return []
  pending.debate.speakers(@attendance.present)
}

// Gives the floor to the next speaker, and counts their turn. Returns the number of their speech.
export fn Assembly.give_floor(edit self, member: Member, question: QuestionId) -> SpeechId
    fails Refusal {
  claim succeeds
    == ((old self).next() == :give_floor(member) and (old self).pending()?.id == question)

  // **Fresh ids.**
  claim if succeeds {
    result == old @speeches_begun + 1 and @speeches_begun == result
  }

  // **New voices first.** Nobody speaks again while someone is waiting for a first turn.
  claim if succeeds and (old self).has_spoken(member) {
    every other: Member {
      if (old self).is_waiting(other) { (old self).has_spoken(other) }
    }
  }

  claim if succeeds {
    @floor is :speaking(speaker) and speaker == member and every other: Member {
      @has_spoken(other) == (other == member or (old self).has_spoken(other))
    }
  }

  // The speech takes one hand down and counts one turn, on just this question.
  claim if succeeds { only_hand_lowered(old @stack, @stack, member, question) }
  claim if succeeds {
    every other: Member {
      before = (old self).turns_taken(other)
      @turns_taken(other) == if other == member { min(before + 1, Int.max_value()) } else { before }
    }
  }

  claim every level in 0..@stack.size - 1 { identical(@stack[level], (old @stack)[level]) }

  top = @pending_level(question)
  @check_floor_is_free()
  if not @is_seconded(@stack[top]) { fail :needs_seconds }
  if @next_speaker(@stack[top]) != member { fail :out_of_turn }

  @stack[top].debate.begin_turn(member)
  @floor = :speaking(member)
  @speeches_begun += 1
  @speeches_begun
}

// Reports that the speaker has finished, or has run out of time.
export fn Assembly.end_speech(edit self, speech: SpeechId) fails Refusal {
  // **Speeches.**
  claim succeeds == ((old self).next() is :hear_speaker(_) and speech == @speeches_begun)
  claim if succeeds { @floor is :free }

  if @floor is not :speaking(_) or speech != @speeches_begun { fail :not_speaking }
  @floor = :free
}

// Reports a motion to close debate on the pending question. It's voted on without being debated.
export fn Assembly.move_closure(edit self, mover: Member, question: QuestionId) -> QuestionId
    fails Refusal {
  claim succeeds == ((old self).may_move_on(mover, question) and @members_missing() <= 0)

  // **Majority.**
  claim if succeeds {
    @depth() == (old self).depth() + 1
      and @pending() is some(moved)
      and moved.id == result
      and moved.mover == mover
      and moved.purpose == :closure(question)
      and moved.wording.is_empty()
  }

  top = @level_to_move_on(mover, question)
  @stack[top].debate.check_open()

  // It couldn't be voted on, so it would silence the speakers without a majority.
  if not @has_quorum() { fail :no_quorum }
  @push_question(mover, :closure(question), "")
}

fn Assembly.next_speaker(self, business: Business) -> Member? {
  business.debate.next_speaker(@attendance.present)
}

fn Assembly.has_floor(self, member: Member) -> Bool {
  @floor is :speaking(speaker) and speaker == member
}

fn Assembly.check_floor_is_free(self) fails Refusal {
  @check_not_voting()
  if @floor is :speaking(_) { fail :floor_taken }
}

// A member may change what's pending between speeches, or to end their own.
fn Assembly.check_no_interruption(self, member: Member) fails Refusal {
  if not @has_floor(member) { @check_floor_is_free() }
}

// ---- Terms for the claims ----

spec fn Assembly.may_raise_hand(self, member: Member, question: QuestionId) -> Bool {
  @attendance.present.has(member)
    and not (@is_pending(question) and @floor is :voting(_))
    and any business in @stack {
      turns = business.debate.turns.get(member) else 0
      business.question.id == question
        and business.debate.status is :open
        and if @bylaws.max_turns is some(limit) { turns + 1 <= limit } else { true }
    }
}

// Whether this hand is down, and all the others are still up and in the same order.
spec fn only_hand_lowered(
  before: [Business],
  after: [Business],
  member: Member,
  question: QuestionId,
) -> Bool {
  after.size == before.size and every level, business in before {
    hands = business.debate.hands
    after[level].debate.hands
      == if business.question.id == question {
        hands.filter(other => other != member)
      } else {
        hands
      }
  }
}

spec fn Assembly.is_waiting(self, member: Member) -> Bool {
  @attendance.present.has(member)
    and @stack.last() is some(pending)
    and pending.debate.hands.has(member)
}

spec fn Assembly.has_spoken(self, member: Member) -> Bool {
  @stack.last() is some(pending) and pending.debate.turns.has(member)
}

spec fn Assembly.turns_taken(self, member: Member) -> Int {
  if @stack.last() is some(pending) { pending.debate.turns.get(member) else 0 } else { 0 }
}

// Whether a member has had fewer turns than another, or as many and an earlier hand.
spec fn Assembly.goes_ahead_of(self, member: Member, other: Member) -> Bool {
  if @turns_taken(member) != @turns_taken(other) {
    @turns_taken(member) < @turns_taken(other)
  } else {
    @stack.last() is some(pending) and appears_before(pending.debate.hands, member, other)
  }
}

spec fn Assembly.is_first_in_line(self, member: Member) -> Bool {
  @is_waiting(member) and every other: Member {
    if other != member and @is_waiting(other) { @goes_ahead_of(member, other) }
  }
}

spec fn Assembly.is_between_speeches(self) -> Bool {
  @stack.size > 0 and @seconds_missing() <= 0 and @floor is :free
}

spec fn Assembly.is_debate_over(self) -> Bool {
  @is_between_speeches() and every member: Member { not @is_waiting(member) }
}

// Whether a member is present, and would cut off neither a vote nor someone else's speech.
spec fn Assembly.may_step_in(self, member: Member) -> Bool {
  @attendance.present.has(member) and match @floor {
    :free => true
    :speaking(speaker) => speaker == member
    :voting(_) => false
  }
}

spec fn Business.has_adopted_closure(self) -> Bool { @debate.status is :closed_by_vote }
