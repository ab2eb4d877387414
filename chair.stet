// Keeps the order of business in a cooperative's assembly. The meeting server reports what happens,
// and keeps the connections, the clock and the minutes.
//
// Most reports name the question, the speech or the vote that they're about, so one that comes late
// never reaches another. But `move` and the reports on attendance name none, and any late copy is
// accepted if it's in order again. So the server has to filter out repeats.
//
// This file has the Assembly, and the claims that hold whatever is reported. They're grouped under
// the names of README.md's rules, and each group says where the rest of its rule is claimed. The
// calls are in assembly/, by topic, and they're built on the small types in rules/.

// A panic would abort the server in the middle of a meeting.
must only panic explicitly

import ./rules/attendance { Attendance, Member }
import ./rules/bylaws { BadBylaws, Bylaws }
import ./rules/debate { Debate }
import ./rules/majority { Tally }
import ./rules/question {
  Matter, Passage, Purpose, Question, QuestionId, is_blank, read_matter, read_words, says_something,
}
import ./rules/refusal { Refusal }
import ./rules/vote { Choice, Vote, VoteId, read_choice }

part assembly/presence
part assembly/stack
part assembly/moving
part assembly/amending
part assembly/speaking
part assembly/voting
part assembly/standing_aside
part assembly/postponing
part assembly/discarding
part assembly/next

// What's happening on the pending question.
type Floor = free | speaking(Member) | voting(Vote)

// One meeting. Nothing else may use it while a call edits it.
pub type Assembly {
  bylaws: Bylaws,
  attendance: Attendance,
  is_second_call: Bool = false,
  // The motion is first, and the pending question is last.
  stack: List<Business> = [],
  // In the order of their latest postponement.
  postponed: List<PostponedStack> = [],
  floor: Floor = :free,
  questions_moved: Int = 0,
  // This is also the number of the speech in progress, if there is one.
  speeches_begun: Int = 0,
  votes_opened: Int = 0,
}
  // A stack is sound, whether it's before the assembly or postponed. The rules below rest on this,
  // and `is_well_stacked` lists what it means.
  claim is_well_stacked(@stack, @bylaws)
  claim every kept in @postponed { is_well_stacked(kept.stack, @bylaws) }
  claim @floor is :free or @stack.size > 0
  // Each question starts afresh, and a motion or an amendment is open to debate.
  claim every pub method except [resume] {
    if @stack.size > old @stack.size and @stack.last() is some(moved) {
      moved.question.revision == 0
        and moved.seconders.is_empty()
        and moved.members_aside().is_empty()
        and moved.unseconded.is_empty()
        and moved.debate.hands.is_empty()
        and moved.debate.turns.is_empty()
        and (moved.debate.status is :open) == moved.question.purpose.is_motion_or_amendment()
    }
  }

  // **Fresh ids.** No id is used twice. See also `give_floor` and `open_vote`.
  claim every business in @stack { business.question.id <= @questions_moved }
  claim every kept in @postponed {
    every business in kept.stack { business.question.id <= @questions_moved }
  }
  claim every pub method {
    if @stack.size > old @stack.size and @postponed.size == old @postponed.size {
      @questions_moved == old @questions_moved + 1 and @is_pending(@questions_moved)
    } else {
      @questions_moved == old @questions_moved
    }
  }
  claim every pub method except [give_floor] { @speeches_begun == old @speeches_begun }
  claim every pub method except [open_vote] { @votes_opened == old @votes_opened }

  // **Amendments first.** Nothing under the pending question is settled or withdrawn. It leaves the
  // stack only to be postponed. See also `is_well_stacked`, `pending`, `open_vote`, `drop_question`
  // and `withdraw`.
  claim every pub method {
    @stack.size >= old @stack.size - 1 or @postponed.size > old @postponed.size
  }
  claim every pub method except [close_vote, withdraw, drop_question, postpone_without_quorum] {
    @stack.size >= old @stack.size
  }
  claim every pub method except [move, amend, move_closure, move_postponement, resume] {
    @stack.size <= old @stack.size
  }

  // **Quorum.** The bylaws and the roll are fixed, and only the second call changes the quorum. See
  // also `begin_second_call`, `open_vote`, `ballots_needed`, `close_vote` and `next`.
  claim @bylaws.is_workable(@attendance.roll.size)
  claim every pub method {
    @bylaws == old @bylaws and @attendance.roll == old @attendance.roll
  }
  claim every pub method except [begin_second_call] { @quorum() == (old self).quorum() }
  // There's just one way to open a vote.
  claim every pub method except [open_vote] {
    if @floor is :voting(_) { old @floor is :voting(_) }
  }

  // **Counted once.** Nobody comes or goes unless the server says so. See also `arrive`, `leave`,
  // `second`, `cast`, and the claims on Attendance and Vote.
  claim every pub method except [arrive, leave] { identical(@attendance, old @attendance) }
  // There's just one way to change a vote's ballots.
  claim every pub method except [open_vote, cast] {
    if @floor is :voting(_) { identical(@floor, old @floor) }
  }
  // No ballot is lost, unless the vote is canceled.
  claim every pub method except [close_vote, cancel_vote] {
    if old @floor is :voting(_) { @floor is :voting(_) }
  }
  // A second stands, even if its member leaves.
  claim every pub method except [second] {
    stacks_agree_on(old @stack, @stack, business => business.seconders)
  }

  // **Majority** and **Movers.** A question stays what it was moved as, and by whom. So amending it
  // never lowers its majority. See also `new`, `mark_special`, `move_closure`, `close_vote` and
  // `Majority.is_reached`, and for movers, `is_well_stacked`, `second` and `withdraw`.
  claim every pub method except [mark_special] {
    stacks_agree_on(old @stack, @stack, business => {
      Question { id, mover, purpose, .. } = business.question
      (id, mover, purpose)
    })
  }
  // There's no way back from special.
  claim every pub method {
    if (old self).question_at(0)?.purpose == :motion(:special) and @stack.size > 0 {
      @stack[0].question.purpose == :motion(:special)
    }
  }
  // The question stays as it is while members vote on it.
  claim every pub method except [close_vote] {
    if old @floor is :voting(_) {
      @depth() == (old self).depth() and @pending() == (old self).pending()
    }
  }

  // **Certain votes stand.** Only closing ends a vote that has enough ballots and a certain
  // outcome. See also `cancel_vote` and `Vote.is_certain`.
  claim every pub method except [close_vote] {
    if (old self).is_vote_decided() { @floor is :voting(_) }
  }

  // **Faithful wording.** Only a vote changes a question, apart from making the motion special. See
  // also `move`, `close_vote`, `Question.has_passage`, and all of assembly/amending.stet.
  claim every pub method except [close_vote, mark_special] {
    stacks_agree_on(old @stack, @stack, business => business.question)
  }
  // A motion is never blank, however the votes on its amendments go.
  claim is_never_blank(@stack)
  claim every kept in @postponed { is_never_blank(kept.stack) }

  // **New voices first.** There's just one way to get the floor. See also `raise_hand`,
  // `lower_hand`, `speakers`, `give_floor`, `close_vote` and `next`.
  claim every pub method except [give_floor] {
    if @floor is :speaking(_) { identical(@floor, old @floor) }
  }
  // Nothing makes the chair forget who has spoken on a question.
  claim every pub method except [give_floor] {
    stacks_agree_on(old @stack, @stack, business => business.debate.turns)
  }
  // Nobody loses their place by leaving, or by what others move.
  claim every pub method except [raise_hand, lower_hand, give_floor, close_vote] {
    stacks_agree_on(old @stack, @stack, business => business.debate.hands)
  }
  // Only a vote closes a debate, and nobody speaks once it's closed.
  claim every pub method except [close_vote] {
    stacks_agree_on(old @stack, @stack, business => business.debate.status)
  }
  claim if @floor is :speaking(_) and @stack.last() is some(pending) {
    pending.debate.status is :open
  }

  // **Speeches.** Nobody is cut short. Each exception claims that it ends only the speech that it
  // names, or its own member's.
  claim every pub method except [
    end_speech,
    leave,
    amend,
    move_closure,
    move_postponement,
    withdraw,
  ] {
    if old @floor is :speaking(_) { identical(@floor, old @floor) }
  }
  // A speech never carries over to another question.
  claim every pub method {
    if @stack.size != old @stack.size { @floor is :free }
  }
  // The assembly never waits on a speaker who has gone.
  claim if @floor is :speaking(speaker) { @attendance.present.has(speaker) }

  // **Standing aside.** The member is neither a voter nor the owner of a ballot. See also
  // `open_vote`, and all of assembly/standing_aside.stet.
  claim if @floor is :voting(vote) and @is_motion_or_amendment_pending() {
    every member in @stack[0].members_aside() {
      not vote.voters.has(member) and not vote.ballots.has(member)
    }
  }
  // Nothing else makes a member stand aside, and nothing undoes it.
  claim every pub method except [stand_aside] {
    stacks_agree_on(old @stack, @stack, business => business.role)
  }
  // Only members stand aside, so each one leaves the roll with one voter fewer.
  claim every business in @stack { @attendance.roll.has_all(business.members_aside()) }
  claim every kept in @postponed {
    every business in kept.stack { @attendance.roll.has_all(business.members_aside()) }
  }

  // **Kept whole.** Nothing else touches the list, and each exception claims just what it moves.
  // See also `close_vote`, and all of assembly/postponing.stet. `next`, `move` and `resume` claim
  // **Coming back first.**
  claim every pub method except [close_vote, postpone_without_quorum, resume] {
    identical(@postponed, old @postponed)
  }
  // No id is in two places, so no report on the stack reaches a postponed question.
  claim every position, kept in @postponed {
    share_no_id(kept.stack, @stack)
      and every earlier in 0..position { share_no_id(@postponed[earlier].stack, kept.stack) }
  }

  // **Postponed by vote.** With the quorum present, nothing but `close_vote` adds to the list. See
  // also `postpone_without_quorum`.
  claim every pub method except [close_vote] {
    if (old self).members_missing() <= 0 { @postponed.size <= old @postponed.size }
  }

  // **No escape by withdrawing.** Once a closure on a question is adopted, only its vote ends it.
  // It may be postponed meanwhile, or dropped if the roll can't decide it. See also `withdraw`.
  claim every pub method except [
    close_vote,
    move_postponement,
    postpone_without_quorum,
    drop_question,
  ] {
    if (old @stack).last() is some(pending) and pending.has_adopted_closure() {
      @stack.size == old @stack.size
    }
  }
  // Nor is a seconded question taken from a member who's waiting.
  claim every pub method except [close_vote] {
    every member: Member {
      if (old self).is_waiting(member)
          and (old self).seconds_missing() <= 0
          and (old self).pending()?.mover != member {
        @stack.size >= old @stack.size
      }
    }
  }

  // **Dropped only if hopeless.** A seconded motion or amendment that the roll could decide leaves
  // the stack only by a vote, by its mover's withdrawal or to be postponed. See also
  // `drop_question` and `next`.
  claim every pub method except [close_vote, withdraw, postpone_without_quorum] {
    if (old self).is_motion_or_amendment_pending()
        and (old self).seconds_missing() <= 0
        and (old self).roll_could_decide() {
      @stack.size >= old @stack.size
    }
  }

  // **No stalling alone.** Nothing wipes a member's count, and each exception claims what it adds.
  // `has_moves_left` is the limit, for `amend`, `move_closure` and `move_postponement`.
  claim every pub method except [drop_question, withdraw] {
    stacks_agree_on(old @stack, @stack, business => business.unseconded)
  }

  // **Harmless refusals.** A refused report changes nothing.
  claim every pub method {
    if fails { identical(self, old self) }
  }

// Begins an assembly with nobody present. The roll lists everyone who may vote, and a member who's
// on it twice counts once.
export fn Assembly.new(bylaws: Bylaws, roll: [Member]) -> Assembly fails BadBylaws {
  claim succeeds == bylaws.is_workable(Set.of(roll).size)
  claim if succeeds { result.bylaws == bylaws and result.quorum() == bylaws.quorum }
  claim if succeeds { result.present_count() == 0 and result.depth() == 0 }
  claim if succeeds { result.speeches_begun == 0 and result.postponed_count() == 0 }
  claim if succeeds {
    every member: Member { result.attendance.roll.has(member) == roll.has(member) }
  }

  // **Majority.** A vote that adopts a special motion would adopt an ordinary one.
  claim if succeeds {
    every tally: Tally {
      if bylaws.special_majority.is_reached(tally) { bylaws.ordinary_majority.is_reached(tally) }
    }
  }

  attendance = Attendance(roll)
  bylaws.check(attendance.roll.size)
  Assembly { bylaws, attendance }
}
