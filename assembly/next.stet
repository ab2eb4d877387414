// What the chair is told to do next.

part of chair

// What's in order next.
pub type Next =
  // Nothing is pending. A member may move, or the chair may resume any postponed motion.
  | await_motion
  // The pending question needs this many more seconds, or else the chair drops it.
  | await_seconds(Int)
  // This member speaks next.
  | give_floor(Member)
  // This member has the floor, until they finish or the server's clock says so.
  | hear_speaker(Member)
  // The pending question can't be voted on until this many more members are present. The chair may
  // instead postpone a motion or an amendment, or drop a closure or a postponement.
  | await_quorum(Int)
  // This question must be voted on.
  | open_vote(QuestionId)
  // This vote is waiting for ballots, until it has enough and the server's clock says to close it.
  | await_ballots(VoteId)
  // Every ballot of this vote is in.
  | close_vote(VoteId)
  // This motion was postponed for want of a quorum, and must be resumed before any other business.
  | resume(QuestionId)
  // The quorum is present, but the pending question's vote needs this many more members who don't
  // stand aside from it. The chair can't postpone it, but a member may move to.
  | await_voters(Int)
  // Too few on the whole roll may vote on this motion or amendment, so the chair should drop it.
  // Members may still do all that they may while voters are awaited.
  | drop_question(QuestionId)

// Returns what's in order next. Ask again after each report.
export fn Assembly.next(self) -> Next {
  claim (result is :await_motion | :resume(_)) == @stack.is_empty()

  // Given the claim on `await_voters` below, no two of these hold at once. So a speech, a vote or a
  // drop that's due is always announced.
  claim match result {
    :await_motion => @stack.is_empty() and not @is_resumption_due()
    :resume(motion) => @stack.is_empty() and @is_resumption_due() and @comes_back_first(motion)
    :await_seconds(missing) => @floor is :free and missing > 0 and missing == @seconds_missing()
    :give_floor(speaker) => @is_between_speeches() and @is_first_in_line(speaker)
    :hear_speaker(speaker) => @floor is :speaking(member) and member == speaker
    :await_quorum(missing) => @is_debate_over() and missing > 0 and missing == @members_missing()
    :await_voters(missing) =>
      @is_debate_over() and @members_missing() <= 0 and missing > 0 and missing == @voters_missing()
    :drop_question(question) => @is_debate_over()
      and @members_missing() <= 0
      and @voters_missing() > 0
      and not @roll_could_decide()
      and @is_pending(question)
    :open_vote(question) => @is_debate_over()
      and @members_missing() <= 0
      and @voters_missing() <= 0
      and @is_pending(question)
    :await_ballots(id) =>
      @floor is :voting(vote) and vote.id == id and vote.ballots.size < vote.voters.size
    :close_vote(id) =>
      @floor is :voting(vote) and vote.id == id and vote.ballots.size == vote.voters.size
  }

  // **New voices first.**
  claim if result is :give_floor(speaker) {
    @is_waiting(speaker) and every other: Member {
      if @is_waiting(other) { @turns_taken(speaker) <= @turns_taken(other) }
    }
  }

  // Nobody who's waiting to speak is passed over for a vote.
  claim if result is :open_vote(_) {
    every member: Member { not @is_waiting(member) }
  }

  // **Dropped only if hopeless.** The chair is never told to wait for voters who can't exist.
  claim if result is :await_voters(_) { @roll_could_decide() }

  // **Quorum.** The chair is never told to close a vote that can't be closed.
  claim if result is :close_vote(_) { @ballots_needed() == 0 }

  if @motion_due_back() is some(motion) { return :resume(motion) }
  pending = @stack.last() else return :await_motion
  match @floor {
    :speaking(member) => return :hear_speaker(member)
    :voting(vote) if vote.silent_count() > 0 => return :await_ballots(vote.id)
    :voting(vote) => return :close_vote(vote.id)
    :free => {}
  }

  if not @is_seconded(pending) {
    return :await_seconds(@bylaws.seconds_needed - pending.seconders.size)
  }

  if @next_speaker(pending) is some(member) { return :give_floor(member) }
  if not @has_quorum() { return :await_quorum(@quorum() - @present_count()) }
  missing = @quorum() - @voter_count()
  if missing <= 0 { return :open_vote(pending.question.id) }
  if @is_hopeless() { :drop_question(pending.question.id) } else { :await_voters(missing) }
}
