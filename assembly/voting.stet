// Opening the vote on the pending question, taking its ballots, and closing or canceling it.

part of chair

// How a vote came out, for the minutes.
pub data Decision { question: Question, tally: Tally, is_adopted: Bool }

// Opens the vote on the pending question. The members who are present now are its voters, apart
// from any who stand aside from it.
export fn Assembly.open_vote(edit self, question: QuestionId) -> VoteId fails Refusal {
  // **Amendments first.**
  claim if succeeds { (old self).pending()?.id == question }

  // **Quorum.**
  claim if succeeds { @present_count() >= @quorum() }
  claim succeeds == ((old self).next() == :open_vote(question))

  // **Fresh ids.**
  claim if succeeds { result == old @votes_opened + 1 and @votes_opened == result }

  // **Standing aside.**
  claim if succeeds {
    @floor is :voting(vote)
      and vote.id == result
      and vote.quorum == (old self).quorum()
      and vote.ballots.is_empty()
      and every member: Member { vote.voters.has(member) == (old self).may_vote(member) }
  }

  // **Standing aside.** A present member is left out only of what they themselves stand aside from.
  claim if succeeds and @floor is :voting(vote) {
    every member in @attendance.present {
      if not @is_standing_aside(member) or not @is_motion_or_amendment_pending() {
        vote.voters.has(member)
      }
    }
  }

  _ = @level_ready_for_vote(question)
  if not @has_quorum() { fail :no_quorum }

  // Such a vote could never get enough ballots to close.
  if @voter_count() < @quorum() { fail :too_few_voters }

  @votes_opened += 1
  @floor = :voting(Vote(@votes_opened, @voters(), @quorum()))
  @votes_opened
}

// Reports a member's ballot, which is one of Choice's constants. Their first one stands, even if
// they then leave.
export fn Assembly.cast(edit self, member: Member, vote: VoteId, choice: Int) fails Refusal {
  // **Counted once.** Each voter who's present gets one ballot, and it changes nobody else's.
  claim succeeds
    == (old @floor is :voting(before)
      and before.id == vote
      and @is_present(member)
      and before.voters.has(member)
      and not before.ballots.has(member)
      and (choice == Int(Choice.yes) or choice == Int(Choice.no) or choice == Int(Choice.abstain)))
  claim if succeeds and old @floor is :voting(before) {
    @floor is :voting(after)
      and after.id == vote
      and after.voters == before.voters
      and after.quorum == before.quorum
      and after.ballots.get(member) is some(recorded)
      and Int(recorded) == choice
      and every other: Member {
        other == member or after.ballots.get(other) == before.ballots.get(other)
      }
  }

  @check_present(member)
  edit open = @current_vote(vote)
  if left_out_of_vote(@stack) is some(left_out) and left_out.has(member) { fail :standing_aside }
  open.cast(member, read_choice(choice))
}

// If a vote is open, returns how many more ballots it needs before it can be closed.
export fn Assembly.ballots_needed(self) -> Int? {
  // **Quorum.**
  claim if @floor is :voting(vote) {
    result is some(needed)
      and needed
        == if vote.ballots.size < vote.quorum { vote.quorum - vote.ballots.size } else { 0 }
  } else {
    result is none
  }

  if @floor is :voting(vote) { vote.ballots_needed() } else { none }
}

// Closes a vote and settles its question, once it has as many ballots as the quorum that it opened
// with. The other voters may stay silent.
export fn Assembly.close_vote(edit self, vote: VoteId) -> Decision fails Refusal {
  claim succeeds
    == (old @floor is :voting(open) and open.id == vote and open.ballots.size >= open.quorum)
  claim if succeeds { (old self).pending() == result.question and @floor is :free }

  // **Kept whole.** An adopted postponement lists all that was under it, and no other vote does.
  claim if succeeds {
    if result.is_adopted and result.question.purpose is :postponement(motion) {
      under = (old @stack)[..old @stack.size - 1]
      @depth() == 0
        and (old self).question_at(0)?.id == motion
        and is_listed_last(old @postponed, @postponed, :by_vote, under)
    } else {
      @depth() == (old self).depth() - 1 and identical(@postponed, old @postponed)
    }
  }

  // **Quorum.** The minutes never show a question that was decided by too few members.
  claim if succeeds and old @floor is :voting(open) {
    result.tally.yes + result.tally.no + result.tally.abstained >= open.quorum
  }

  // **Majority.**
  claim if succeeds and old @floor is :voting(open) { result.tally == open.tally() }
  claim if succeeds {
    result.is_adopted == match result.question.purpose {
      :motion(:ordinary) => @bylaws.ordinary_majority.is_reached(result.tally)
      :motion(:special) => @bylaws.special_majority.is_reached(result.tally)
      :amendment(_) => @bylaws.ordinary_majority.is_reached(result.tally)
      :closure(_) => @bylaws.closure_majority.is_reached(result.tally)
      :postponement(_) => @bylaws.ordinary_majority.is_reached(result.tally)
    }
  }

  // Whatever the bylaws, nothing is adopted without more yeses than noes.
  claim if succeeds and result.is_adopted { result.tally.yes > result.tally.no }

  // **Faithful wording.** An adopted amendment replaces its passage, and no other word changes.
  claim if succeeds {
    every level, business in @stack {
      before = (old @stack)[level].question
      if level == @stack.size - 1
          and result.is_adopted
          and result.question.purpose is :amendment(passage) {
        business.question.wording.bytes
          == before.wording.bytes[..passage.start]
            + result.question.wording.bytes
            + before.wording.bytes[passage.end..]
      } else {
        business.question == before
      }
    }
  }

  // Each adopted amendment makes a new revision, so no older passage fits the new wording.
  claim if succeeds and result.is_adopted and result.question.purpose is :amendment(passage) {
    @pending() is some(amended) and amended.revision == passage.revision + 1
  }

  // **New voices first.** An adopted closure ends the debate just under it, and no other vote
  // silences anyone.
  claim if succeeds {
    every level, business in @stack {
      if result.is_adopted and result.question.purpose == :closure(business.question.id) {
        business.has_adopted_closure()
      } else {
        identical(business.debate, (old @stack)[level].debate)
      }
    }
  }

  current = @current_vote(vote)
  if current.ballots_needed() > 0 { fail :too_few_ballots }
  tally = current.tally()
  new_wording = @wording_if_adopted()
  @floor = :free
  Business { question, .. } = @stack.remove(@stack.size - 1)
  is_adopted = @bylaws.majority_for(question.purpose).is_reached(tally)
  if is_adopted and new_wording is some(wording) {
    edit amended = @stack[@stack.size - 1].question
    amended.wording = wording
    amended.revision += 1
  }

  // Without this step, the proof needs a long search.
  prove is_never_blank(@stack)
  if is_adopted and question.purpose is :closure(_) {
    @stack[@stack.size - 1].debate.close_by_vote()
  }

  if is_adopted and question.purpose is :postponement(_) { @postpone_stack(:by_vote) }
  Decision { question, tally, is_adopted }
}

// Throws a vote's ballots away and leaves its question pending, as when the remote link has failed.
// It's refused once the vote has enough ballots to close, and the rest couldn't change its outcome.
export fn Assembly.cancel_vote(edit self, vote: VoteId) fails Refusal {
  // **Certain votes stand.**
  claim succeeds
    == (old @floor is :voting(open) and open.id == vote and not (old self).is_vote_decided())
  claim if succeeds { @floor is :free }

  current = @current_vote(vote)
  majority = @bylaws.majority_for(@stack[@stack.size - 1].question.purpose)
  if current.ballots_needed() == 0 and current.is_certain(majority) { fail :outcome_certain }
  @floor = :free
}

// Returns a question's level, if nothing but the quorum could hold up its vote.
fn Assembly.level_ready_for_vote(self, question: QuestionId) -> Size fails Refusal {
  top = @pending_level(question)
  @check_floor_is_free()
  if not @is_seconded(@stack[top]) { fail :needs_seconds }
  if @next_speaker(@stack[top]) is not none { fail :speakers_waiting }
  top
}

fn Assembly.current_vote(self, id: VoteId) -> edit Vote fails Refusal {
  if edit @floor is :voting(vote) and vote.id == id { vote } else { fail :vote_not_open }
}

fn Assembly.check_not_voting(self) fails Refusal {
  if @floor is :voting(_) { fail :vote_in_progress }
}

// ---- Terms for the claims ----

// Whether a vote could be closed now, and no missing ballot could change its outcome.
spec fn Assembly.is_vote_decided(self) -> Bool {
  @floor is :voting(vote)
    and vote.ballots.size >= vote.quorum
    and @stack.last() is some(pending)
    and @bylaws.majority_for(pending.question.purpose).is_certain(vote.tally())
}
