// Keeps the order of business in a cooperative's assembly. The meeting server reports what happens,
// and keeps the connections, the clock and the minutes.
//
// A report names the question, the speech or the vote that it's about. So one that a slow
// connection delivers late is never applied to another.

// A panic would abort the server in the middle of a meeting.
must only panic explicitly

import ./rules/attendance { Attendance, Member }
import ./rules/bylaws { BadBylaws, Bylaws }
import ./rules/debate { Debate }
import ./rules/majority { Tally }
import ./rules/question {
  Matter, Passage, Purpose, Question, QuestionId, is_blank, read_matter, read_words, says_something,
}
import ./rules/refusal { Refusal }
import ./rules/vote { Choice, Vote, VoteId, read_choice }

part assembly/presence
part assembly/moving
part assembly/amending
part assembly/speaking
part assembly/voting
part assembly/standing_aside
part assembly/postponing
part assembly/discarding

// What's in order next.
pub type Next =
  // Nothing is pending. A member may move, or the chair may resume any postponed motion.
  | await_motion
  // The pending question needs this many more seconds, or else the chair drops it.
  | await_seconds(Int)
  // This member speaks next.
  | give_floor(Member)
  // This member has the floor, until they finish or the server's clock says so.
  | hear_speaker(Member)
  // The pending question can't be voted on until this many more members are present. The chair may
  // instead postpone a motion or an amendment, or drop a closure or a postponement.
  | await_quorum(Int)
  // This question must be voted on.
  | open_vote(QuestionId)
  // This vote is waiting for ballots, until it has enough and the server's clock says to close it.
  | await_ballots(VoteId)
  // Every ballot of this vote is in.
  | close_vote(VoteId)
  // This motion was postponed for want of a quorum, and must be resumed before any other business.
  | resume(QuestionId)
  // The quorum is present, but the pending question's vote needs this many more members who don't
  // stand aside from it. The chair can't postpone it, but a member may move to.
  | await_voters(Int)
  // Too few on the whole roll may vote on this motion or amendment, so the chair should drop it.
  // Members may still do all that they may while voters are awaited.
  | drop_question(QuestionId)

// What's happening on the pending question.
type Floor = free | speaking(Member) | voting(Vote)

// A question that hasn't been settled, and how far it has come.
type Business {
  question: Question,
  seconders: Set<Member> = Set(),
  debate: Debate,
  // Only the motion has any, and they stand aside from its amendments too.
  standing_aside: Set<Member> = Set(),
  // How many of each member's questions on this one were dropped or withdrawn without their
  // seconds.
  unseconded: Map<Member, Int> = Map(),
}

// One meeting. Nothing else may use it while a call edits it.
pub type Assembly {
  bylaws: Bylaws,
  attendance: Attendance,
  is_second_call: Bool = false,
  // The motion is first, and the pending question is last.
  stack: List<Business> = [],
  // In the order of their latest postponement.
  postponed: List<PostponedStack> = [],
  floor: Floor = :free,
  questions_moved: Int = 0,
  // This is also the number of the speech in progress, if there is one.
  speeches_begun: Int = 0,
  votes_opened: Int = 0,
}
  claim @bylaws.is_workable(@attendance.roll.size)
  claim @floor is :free or @stack.size > 0
  // The same rules hold of a stack, whether it's before the assembly or postponed.
  claim is_well_stacked(@stack, @bylaws)
  claim every kept in @postponed { is_well_stacked(kept.stack, @bylaws) }
  claim is_never_blank(@stack)
  claim every kept in @postponed { is_never_blank(kept.stack) }
  // **Amendments first.** Nothing under the pending question is settled or withdrawn. It leaves the
  // stack only to be postponed.
  claim every pub method {
    @stack.size >= old @stack.size - 1 or @postponed.size > old @postponed.size
  }
  claim every pub method except [close_vote, withdraw, drop_question, postpone_without_quorum] {
    @stack.size >= old @stack.size
  }
  claim every pub method except [move, amend, move_closure, move_postponement, resume] {
    @stack.size <= old @stack.size
  }
  // **Kept whole.** Nothing else touches the list, and each exception claims just what it moves.
  claim every pub method except [close_vote, postpone_without_quorum, resume] {
    identical(@postponed, old @postponed)
  }
  // **Kept whole.** No id is in two places, so no report on the stack reaches a postponed question.
  claim every position, kept in @postponed {
    share_no_id(kept.stack, @stack)
      and every earlier in 0..position { share_no_id(@postponed[earlier].stack, kept.stack) }
  }
  // **Postponed by vote.**
  claim every pub method except [close_vote] {
    if (old self).members_missing() <= 0 { @postponed.size <= old @postponed.size }
  }
  // **Faithful wording.** Only a vote changes a question, apart from making the motion special.
  claim every pub method except [close_vote, mark_special] {
    every level in 0..min(@stack.size, old @stack.size) {
      @stack[level].question == (old @stack)[level].question
    }
  }
  // **Majority.** A question stays what it was moved as, so amending it never lowers its majority.
  claim every pub method except [mark_special] {
    every level in 0..min(@stack.size, old @stack.size) {
      before = (old @stack)[level].question
      after = @stack[level].question
      after.id == before.id and after.mover == before.mover and after.purpose == before.purpose
    }
  }
  // **Majority.** There's no way back from special.
  claim every pub method {
    if (old self).question_at(0)?.purpose == :motion(:special) and @stack.size > 0 {
      @stack[0].question.purpose == :motion(:special)
    }
  }
  // **Harmless refusals.**
  claim every pub method {
    if fails { identical(self, old self) }
  }
  // The bylaws and the roll are fixed, and only the second call changes the quorum.
  claim every pub method {
    @bylaws == old @bylaws and @attendance.roll == old @attendance.roll
  }
  claim every pub method except [begin_second_call] { @quorum() == (old self).quorum() }
  // **Counted once.** Nobody comes or goes unless the server says so.
  claim every pub method except [arrive, leave] { identical(@attendance, old @attendance) }
  // **Quorum.** There's just one way to open a vote.
  claim every pub method except [open_vote] {
    if @floor is :voting(_) { old @floor is :voting(_) }
  }
  // **Counted once.** There's just one way to change its ballots.
  claim every pub method except [open_vote, cast] {
    if @floor is :voting(_) { identical(@floor, old @floor) }
  }
  // **Counted once.** No ballot is lost, unless the vote is canceled.
  claim every pub method except [close_vote, cancel_vote] {
    if old @floor is :voting(_) { @floor is :voting(_) }
  }
  // **Certain votes stand.** Only closing ends a vote that has enough ballots and a certain
  // outcome.
  claim every pub method except [close_vote] {
    if (old self).is_vote_decided() { @floor is :voting(_) }
  }
  // The question stays as it is while members vote on it.
  claim every pub method except [close_vote] {
    if old @floor is :voting(_) {
      @depth() == (old self).depth() and @pending() == (old self).pending()
    }
  }
  // **Standing aside.** The member is neither a voter nor the owner of a ballot.
  claim if @floor is :voting(vote) and @pending()?.purpose is some(:motion(_) | :amendment(_)) {
    every member in @stack[0].standing_aside {
      not vote.voters.has(member) and not vote.ballots.has(member)
    }
  }
  // Only members stand aside, so each one leaves the roll with one voter fewer.
  claim every business in @stack { @attendance.roll.has_all(business.standing_aside) }
  claim every kept in @postponed {
    every business in kept.stack { @attendance.roll.has_all(business.standing_aside) }
  }
  // **Standing aside.** Nothing else makes a member stand aside, and nothing undoes it.
  claim every pub method except [stand_aside] {
    every level in 0..min(@stack.size, old @stack.size) {
      identical(@stack[level].standing_aside, (old @stack)[level].standing_aside)
    }
  }
  // **New voices first.** There's just one way to get the floor.
  claim every pub method except [give_floor] {
    if @floor is :speaking(_) { identical(@floor, old @floor) }
  }
  // **New voices first.** A speech never carries over to another question.
  claim every pub method {
    if @stack.size != old @stack.size { @floor is :free }
  }
  // The assembly never waits on a speaker who has gone.
  claim if @floor is :speaking(speaker) { @attendance.present.has(speaker) }
  // Nobody is cut short. Each exception claims that it ends only its own member's speech.
  claim every pub method except [
    end_speech,
    leave,
    amend,
    move_closure,
    move_postponement,
    withdraw,
  ] {
    if old @floor is :speaking(_) { identical(@floor, old @floor) }
  }
  // **New voices first.** Nothing makes the chair forget who has spoken on a question.
  claim every pub method except [give_floor] {
    every level in 0..min(@stack.size, old @stack.size) {
      @stack[level].debate.turns == (old @stack)[level].debate.turns
    }
  }
  // **New voices first.** Nobody loses their place by leaving, or by what others move.
  claim every pub method except [raise_hand, lower_hand, give_floor, close_vote] {
    every level in 0..min(@stack.size, old @stack.size) {
      @stack[level].debate.hands == (old @stack)[level].debate.hands
    }
  }
  // A second stands, even if its member leaves.
  claim every pub method except [second] {
    every level in 0..min(@stack.size, old @stack.size) {
      identical(@stack[level].seconders, (old @stack)[level].seconders)
    }
  }
  // **No stalling alone.** Nothing wipes a member's count, and each exception claims what it adds.
  claim every pub method except [drop_question, withdraw] {
    every level in 0..min(@stack.size, old @stack.size) {
      identical(@stack[level].unseconded, (old @stack)[level].unseconded)
    }
  }
  // Only a vote closes a debate.
  claim every pub method except [close_vote] {
    every level in 0..min(@stack.size, old @stack.size) {
      @stack[level].debate.is_closed == (old @stack)[level].debate.is_closed
    }
  }
  // **No escape by withdrawing.** Once a closure on a question is adopted, only its vote ends it.
  // It may be postponed meanwhile, or dropped if the roll can't decide it.
  claim every pub method except [
    close_vote,
    move_postponement,
    postpone_without_quorum,
    drop_question,
  ] {
    if (old @stack).last() is some(pending) and pending.has_adopted_closure() {
      @stack.size == old @stack.size
    }
  }
  // **No escape by withdrawing.** Nor is a seconded question taken from a member who's waiting.
  claim every pub method except [close_vote] {
    every member: Member {
      if (old self).is_waiting(member)
          and (old self).seconds_missing() <= 0
          and (old self).pending()?.mover != member {
        @stack.size >= old @stack.size
      }
    }
  }
  // **Dropped only if hopeless.** A seconded motion or amendment that the roll could decide leaves
  // the stack only by a vote, by its mover's withdrawal or to be postponed.
  claim every pub method except [close_vote, withdraw, postpone_without_quorum] {
    if (old self).pending()?.purpose is some(:motion(_) | :amendment(_))
        and (old self).seconds_missing() <= 0
        and (old self).roll_could_decide() {
      @stack.size >= old @stack.size
    }
  }
  // Nobody speaks once a debate is closed.
  claim if @floor is :speaking(_) and @stack.last() is some(pending) {
    not pending.debate.is_closed
  }
  // Each question starts afresh, and a motion or an amendment is open to debate.
  claim every pub method except [resume] {
    if @stack.size > old @stack.size and @stack.last() is some(moved) {
      moved.question.revision == 0
        and moved.seconders.is_empty()
        and moved.standing_aside.is_empty()
        and moved.unseconded.is_empty()
        and moved.debate.hands.is_empty()
        and moved.debate.turns.is_empty()
        and moved.debate.is_closed == (moved.question.purpose is :closure(_) | :postponement(_))
    }
  }
  // No id is used twice, so a late report never reaches another question, speech or vote.
  claim every business in @stack { business.question.id <= @questions_moved }
  claim every kept in @postponed {
    every business in kept.stack { business.question.id <= @questions_moved }
  }
  claim every pub method {
    if @stack.size > old @stack.size and @postponed.size == old @postponed.size {
      @questions_moved == old @questions_moved + 1 and @is_pending(@questions_moved)
    } else {
      @questions_moved == old @questions_moved
    }
  }
  claim every pub method except [give_floor] { @speeches_begun == old @speeches_begun }
  claim every pub method except [open_vote] { @votes_opened == old @votes_opened }

// Begins an assembly with nobody present. The roll lists everyone who may vote, and a member who's
// on it twice counts once.
export fn Assembly.new(bylaws: Bylaws, roll: [Member]) -> Assembly fails BadBylaws {
  claim succeeds == bylaws.is_workable(Set.of(roll).size)
  claim if succeeds { result.bylaws == bylaws and result.quorum() == bylaws.quorum }
  claim if succeeds { result.present_count() == 0 and result.depth() == 0 }
  claim if succeeds { result.speeches_begun == 0 and result.postponed_count() == 0 }
  claim if succeeds {
    every member: Member { result.attendance.roll.has(member) == roll.has(member) }
  }

  // **Special is never easier.** A vote that adopts a special motion would adopt an ordinary one.
  claim if succeeds {
    every tally: Tally {
      if bylaws.special_majority.is_reached(tally) { bylaws.ordinary_majority.is_reached(tally) }
    }
  }

  attendance = Attendance(roll)
  bylaws.check(attendance.roll.size)
  Assembly { bylaws, attendance }
}

// Returns what's in order next. Ask again after each report.
export fn Assembly.next(self) -> Next {
  claim (result is :await_motion | :resume(_)) == @stack.is_empty()

  // Given the claim on `await_voters` below, no two of these hold at once. So a speech, a vote or a
  // drop that's due is always announced.
  claim match result {
    :await_motion => @stack.is_empty() and not @is_resumption_due()
    :resume(motion) => @stack.is_empty() and @is_resumption_due() and @comes_back_first(motion)
    :await_seconds(missing) => @floor is :free and missing > 0 and missing == @seconds_missing()
    :give_floor(speaker) => @is_between_speeches() and @is_first_in_line(speaker)
    :hear_speaker(speaker) => @floor is :speaking(member) and member == speaker
    :await_quorum(missing) => @is_debate_over() and missing > 0 and missing == @members_missing()
    :await_voters(missing) =>
      @is_debate_over() and @members_missing() <= 0 and missing > 0 and missing == @voters_missing()
    :drop_question(question) => @is_debate_over()
      and @members_missing() <= 0
      and @voters_missing() > 0
      and not @roll_could_decide()
      and @is_pending(question)
    :open_vote(question) => @is_debate_over()
      and @members_missing() <= 0
      and @voters_missing() <= 0
      and @is_pending(question)
    :await_ballots(id) =>
      @floor is :voting(vote) and vote.id == id and vote.ballots.size < vote.voters.size
    :close_vote(id) =>
      @floor is :voting(vote) and vote.id == id and vote.ballots.size == vote.voters.size
  }

  // **New voices first.**
  claim if result is :give_floor(speaker) {
    @is_waiting(speaker) and every other: Member {
      if @is_waiting(other) { @turns_taken(speaker) <= @turns_taken(other) }
    }
  }

  // Nobody who's waiting to speak is passed over for a vote.
  claim if result is :open_vote(_) {
    every member: Member { not @is_waiting(member) }
  }

  // The chair is never told to wait for voters who can't exist.
  claim if result is :await_voters(_) { @roll_could_decide() }

  // **Enough ballots.** The chair is never told to close a vote that can't be closed.
  claim if result is :close_vote(_) { @ballots_needed() == 0 }

  if @motion_due_back() is some(motion) { return :resume(motion) }
  pending = @stack.last() else return :await_motion
  match @floor {
    :speaking(member) => return :hear_speaker(member)
    :voting(vote) if vote.silent_count() > 0 => return :await_ballots(vote.id)
    :voting(vote) => return :close_vote(vote.id)
    :free => {}
  }

  if not @is_seconded(pending) {
    return :await_seconds(@bylaws.seconds_needed - pending.seconders.size)
  }

  if @next_speaker(pending) is some(member) { return :give_floor(member) }
  if not @has_quorum() { return :await_quorum(@quorum() - @present_count()) }
  missing = @quorum() - @voter_count()
  if missing <= 0 { return :open_vote(pending.question.id) }
  if @is_hopeless() { :drop_question(pending.question.id) } else { :await_voters(missing) }
}

// Returns how many questions haven't been settled.
export fn Assembly.depth(self) -> Int { @stack.size }

// Returns a copy of a question from the stack, where the motion is at level 0.
export fn Assembly.question_at(self, level: Int) -> Question? {
  claim if 0 <= level < @stack.size { result == @stack[level].question } else { result is none }

  (try @stack.get(level)).question
}

// Returns a copy of the question that has to be settled first.
export fn Assembly.pending(self) -> Question? {
  // **Amendments first.**
  claim result == @stack.last()?.question

  @question_at(@depth() - 1)
}

fn Assembly.push_question(edit self, mover: Member, purpose: Purpose, wording: Str) -> QuestionId {
  proved require if purpose is :amendment(_) { @stack.size <= @bylaws.max_amendment_depth }
  proved require if @stack.last() is some(pending) {
    may_lie_on(purpose, pending.question, @stack[0].question) and @seconds_missing() <= 0
  } else {
    purpose is :motion(_)
  }

  proved require purpose is :closure(_) | :postponement(_)
    or says_something(motion_with(questions_in(@stack), purpose, wording.bytes))

  @floor = :free
  @questions_moved += 1
  question = Question { id: @questions_moved, mover, purpose, wording }
  @stack.push(Business { question, debate: Debate(is_closed: purpose.is_procedural()) })
  @questions_moved
}

// Returns where a question is in the stack, if it's the pending one.
fn Assembly.pending_level(self, question: QuestionId) -> Size fails Refusal {
  pending = @stack.last() else fail :not_pending
  if pending.question.id != question { fail :not_pending }
  @stack.size - 1
}

fn Assembly.level_of(self, question: QuestionId) -> Size fails Refusal {
  @stack.find_where(business => business.question.id == question) else fail :not_on_stack
}

spec fn is_well_stacked(stack: [Business], bylaws: Bylaws) -> Bool {
  every level, business in stack {
    Business { question, seconders, debate, .. } = business

    // **Amendments first.** An amendment lies directly on the wording that it was written for.
    is_in_place = if level == 0 {
      question.purpose is :motion(_)
    } else {
      may_lie_on(question.purpose, stack[level - 1].question, stack[0].question)
    }

    is_in_place
      // Amendments are never stacked deeper than the bylaws allow.
      and (question.purpose is not :amendment(_) or level <= bylaws.max_amendment_depth)
      // A mover never supplies their own second.
      and not seconders.has(question.mover)
      // Nothing is moved on a question that could still be dropped for lack of seconds.
      and (seconders.size >= bylaws.seconds_needed
        or (level == stack.size - 1 and not business.has_adopted_closure()))
      // Nobody waits to speak on a closure or a postponement, so dropping one silences nobody.
      and (question.purpose is :motion(_) | :amendment(_) or debate.is_closed)
      // No id is there twice.
      and every under in 0..level { stack[under].question.id < question.id }
  }
}

spec fn may_lie_on(purpose: Purpose, under: Question, motion: Question) -> Bool {
  under.purpose is :motion(_) | :amendment(_) and match purpose {
    :motion(_) => false
    :amendment(passage) => under.has_passage(passage)
    :closure(question) => under.id == question
    :postponement(question) => motion.id == question
  }
}

spec fn questions_in(stack: [Business]) -> [Question] { stack.map(business => business.question) }

spec fn Assembly.is_pending(self, question: QuestionId) -> Bool {
  @stack.last() is some(pending) and pending.question.id == question
}
