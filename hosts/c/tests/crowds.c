// Tests large meetings, with thousands of members or of postponed motions, and a motion of 1 MiB.

#include "helpers.h"

enum { backlog_size = 5000 };

static int64_t move_to_buy(chair_Assembly *assembly) {
  return ACCEPTED(chair_Assembly_move(assembly, 1, bytes("Comprar"), chair_Matter_ordinary)).ok;
}

// Has members 1 and 2 vote to postpone, under bylaws that need no seconds.
static void vote_to_postpone(chair_Assembly *assembly, int64_t question) {
  int64_t postponement = ACCEPTED(chair_Assembly_move_postponement(assembly, 1, question)).ok;
  int64_t vote = ACCEPTED(chair_Assembly_open_vote(assembly, postponement)).ok;
  for (int member = 1; member <= 2; member++)
    ACCEPTED(chair_Assembly_cast(assembly, member, vote, chair_Choice_yes));
  chair_Decision decision = ACCEPTED(chair_Assembly_close_vote(assembly, vote)).ok;
  CHECK(decision.is_adopted && decision.question.purpose.kind == chair_Purpose_postponement);
  chair_drop_Decision(&decision);
}

static void test_a_whole_crowd_speaks_before_anyone_speaks_again(void) {
  chair_Assembly assembly = crowded_house();
  for (int member = 0; member < crowd_size; member++) {
    ACCEPTED(chair_Assembly_raise_hand(&assembly, member, 1));
    int64_t speech = ACCEPTED(chair_Assembly_give_floor(&assembly, member, 1)).ok;
    ACCEPTED(chair_Assembly_end_speech(&assembly, speech));
    ACCEPTED(chair_Assembly_raise_hand(&assembly, member, 1));
  }

  chair_Next next = chair_Assembly_next(&assembly);
  CHECK(next.kind == chair_Next_give_floor && next.give_floor == 0);
  chair_drop_Assembly(&assembly);
}

static void test_a_crowd_that_leaves_blocks_neither_a_drop_nor_a_withdrawal(void) {
  chair_Assembly assembly = crowded_house();
  for (int member = 0; member < crowd_size; member++)
    ACCEPTED(chair_Assembly_raise_hand(&assembly, member, 1));
  REFUSED(chair_Assembly_withdraw(&assembly, 0, 1), speakers_waiting);

  int64_t closure = ACCEPTED(chair_Assembly_move_closure(&assembly, 1, 1)).ok;
  int64_t vote = ACCEPTED(chair_Assembly_open_vote(&assembly, closure)).ok;
  ACCEPTED(chair_Assembly_mark_special(&assembly, 1));
  ACCEPTED(chair_Assembly_cast(&assembly, 1, vote, chair_Choice_yes));
  for (int member = 1; member < crowd_size; member++) ACCEPTED(chair_Assembly_leave(&assembly, member));
  chair_IntOrNone needed = chair_Assembly_ballots_needed(&assembly);
  CHECK(needed.is_some && needed.value == 1);
  REFUSED(chair_Assembly_close_vote(&assembly, vote), too_few_ballots);

  ACCEPTED(chair_Assembly_cancel_vote(&assembly, vote));
  ACCEPTED(chair_Assembly_drop_question(&assembly, closure));
  ACCEPTED(chair_Assembly_withdraw(&assembly, 0, 1));
  chair_drop_Assembly(&assembly);
}

static void test_a_crowds_vote_is_kept_from_the_ballot_that_makes_it_certain(void) {
  chair_Assembly assembly = crowded_house();
  for (int noes = crowd_size / 2 - 1; noes <= crowd_size / 2; noes++) {
    int64_t vote = ACCEPTED(chair_Assembly_open_vote(&assembly, 1)).ok;
    for (int member = 0; member < noes; member++)
      ACCEPTED(chair_Assembly_cast(&assembly, member, vote, chair_Choice_no));
    // With half against, the rest could only make a tie.
    if (noes < crowd_size / 2) ACCEPTED(chair_Assembly_cancel_vote(&assembly, vote));
    else REFUSED(chair_Assembly_cancel_vote(&assembly, vote), outcome_certain);
  }
  chair_drop_Assembly(&assembly);
}

static void test_a_whole_crowd_may_stand_aside_and_still_postpone(void) {
  chair_Assembly assembly = crowded_house();
  REFUSED(chair_Assembly_stand_aside(&assembly, INT64_MIN, 1), not_a_member);
  for (int member = 2; member < crowd_size; member++)
    ACCEPTED(chair_Assembly_stand_aside(&assembly, member, 1));
  for (int member = 0; member < 2; member++) ACCEPTED(chair_Assembly_leave(&assembly, member));
  chair_Next next = chair_Assembly_next(&assembly);
  CHECK(next.kind == chair_Next_await_voters && next.await_voters == 2);
  REFUSED(chair_Assembly_drop_question(&assembly, 1), already_seconded);

  for (int member = 0; member < 2; member++) {
    ACCEPTED(chair_Assembly_arrive(&assembly, member));
    ACCEPTED(chair_Assembly_stand_aside(&assembly, member, 1));
  }
  next = chair_Assembly_next(&assembly);
  CHECK(next.kind == chair_Next_drop_question && next.drop_question == 1);
  REFUSED(chair_Assembly_open_vote(&assembly, 1), too_few_voters);

  vote_to_postpone(&assembly, 1);
  CHECK(!chair_Assembly_is_standing_aside(&assembly, 0));
  ACCEPTED(chair_Assembly_resume(&assembly, 1));
  for (int member = 0; member < crowd_size; member++)
    CHECK(chair_Assembly_is_standing_aside(&assembly, member));
  ACCEPTED(chair_Assembly_drop_question(&assembly, 1));
  chair_drop_Assembly(&assembly);
}

static void test_a_long_motion_comes_back_with_a_crowd_of_hands(void) {
  chair_Assembly assembly = crowded_house();
  for (int member = 0; member < crowd_size; member++)
    ACCEPTED(chair_Assembly_raise_hand(&assembly, member, 1));
  vote_to_postpone(&assembly, 1);
  CHECK(!chair_Assembly_postponed_at(&assembly, INT64_MIN).is_some);
  chair_PostponedMotionOrNone listed = chair_Assembly_postponed_at(&assembly, 0);
  ACCEPTED(chair_Assembly_resume(&assembly, 1));

  chair_IntList speakers = chair_Assembly_speakers(&assembly);
  CHECK(speakers.size == crowd_size);
  for (int member = 0; member < crowd_size; member++) CHECK(speakers.data[member] == member);
  chair_drop_IntList(&speakers);
  chair_drop_Assembly(&assembly);

  // What was listed is the caller's own copy.
  CHECK(listed.is_some && listed.value.cause == chair_Cause_by_vote);
  CHECK(listed.value.questions.size == 1);
  chair_Text wording = listed.value.questions.data[0].wording;
  CHECK(wording.size == 1 << 20 && wording.data[wording.size - 1] == 'a');
  chair_drop_PostponedMotion(&listed.value);
}

static void test_a_long_backlog_comes_back_in_order(void) {
  chair_Assembly assembly = full_house();
  for (int i = 0; i < backlog_size; i++) vote_to_postpone(&assembly, move_to_buy(&assembly));
  for (int member = 2; member <= 3; member++) ACCEPTED(chair_Assembly_leave(&assembly, member));
  for (int i = 0; i < backlog_size; i++)
    ACCEPTED(chair_Assembly_postpone_without_quorum(&assembly, move_to_buy(&assembly)));
  CHECK(chair_Assembly_postponed_count(&assembly) == 2 * backlog_size);

  // Each motion that was postponed by vote took two ids.
  ACCEPTED(chair_Assembly_arrive(&assembly, 2));
  for (int64_t motion = 2 * backlog_size + 1; motion <= 3 * backlog_size; motion++) {
    chair_Next next = chair_Assembly_next(&assembly);
    CHECK(next.kind == chair_Next_resume && next.resume == motion);
    ACCEPTED(chair_Assembly_resume(&assembly, motion));
    ACCEPTED(chair_Assembly_withdraw(&assembly, 1, motion));
  }

  CHECK(chair_Assembly_next(&assembly).kind == chair_Next_await_motion);
  CHECK(chair_Assembly_postponed_count(&assembly) == backlog_size);
  chair_drop_Assembly(&assembly);
}

int main(void) {
  test_a_whole_crowd_speaks_before_anyone_speaks_again();
  test_a_crowd_that_leaves_blocks_neither_a_drop_nor_a_withdrawal();
  test_a_crowds_vote_is_kept_from_the_ballot_that_makes_it_certain();
  test_a_whole_crowd_may_stand_aside_and_still_postpone();
  test_a_long_motion_comes_back_with_a_crowd_of_hands();
  test_a_long_backlog_comes_back_in_order();
}
