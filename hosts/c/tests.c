// Tests what only C can show: the layout of arguments and results, who frees what, and that bad
// input from the network is refused without aborting the process.

#include "chair.h"

#include <pthread.h>
#include <stdio.h>
#include <stdlib.h>
#include <string.h>

#define CHECK(condition)                                                      \
  do {                                                                        \
    if (!(condition)) {                                                       \
      fprintf(stderr, "%s:%d: failed: %s\n", __FILE__, __LINE__, #condition); \
      exit(1);                                                                \
    }                                                                         \
  } while (0)

// Each call that can be refused has a result type of its own, and they all number their cases alike.
#define ACCEPTED(call)                                 \
  ({                                                   \
    __auto_type accepted = (call);                     \
    CHECK(accepted.kind == chair_NothingOrRefusal_ok); \
    accepted;                                          \
  })

#define REFUSED(call, reason)                             \
  do {                                                    \
    __auto_type refused = (call);                         \
    CHECK(refused.kind == chair_NothingOrRefusal_failed); \
    CHECK(refused.failed == chair_Refusal_##reason);      \
  } while (0)

static const chair_Bylaws usual = {
    .quorum = 2,
    .max_amendment_depth = 2,
    .ordinary_majority = {.comparison = chair_Comparison_more_than, .numerator = 1, .denominator = 2},
    .special_majority = {.comparison = chair_Comparison_at_least, .numerator = 2, .denominator = 3},
    .closure_majority = {.comparison = chair_Comparison_at_least, .numerator = 2, .denominator = 3},
};
static const int64_t roll[] = {1, 2, 3};

static chair_Bytes bytes(const char *text) { return (chair_Bytes){(const uint8_t *)text, strlen(text)}; }

static chair_Str borrow(chair_Text text) { return (chair_Str){text.data, text.size}; }

static bool says(chair_Str text, const char *expected) {
  return text.size == strlen(expected) && memcmp(text.data, expected, text.size) == 0;
}

// Returns an assembly at which members 1 to 3 are all present.
static chair_Assembly full_house(void) {
  chair_AssemblyOrBadBylaws made = chair_Assembly_new(&usual, (chair_IntSlice){roll, 3});
  CHECK(made.kind == chair_AssemblyOrBadBylaws_ok);
  for (int64_t member = 1; member <= 3; member++) ACCEPTED(chair_Assembly_arrive(&made.ok, member));
  return made.ok;
}

static void test_bylaws_left_at_zero_are_refused(void) {
  chair_AssemblyOrBadBylaws made = chair_Assembly_new(&(chair_Bylaws){0}, (chair_IntSlice){roll, 3});
  CHECK(made.kind == chair_AssemblyOrBadBylaws_failed && made.failed == chair_BadBylaws_quorum);
}

static void test_a_refusal_says_why(void) {
  chair_Assembly assembly = full_house();
  REFUSED(chair_Assembly_arrive(&assembly, INT64_MIN), not_a_member);
  CHECK(says(chair_Refusal_message(chair_Refusal_not_a_member), "that person isn't on the roll"));
  CHECK(says(chair_Refusal_message(255), "that number isn't a reason for a refusal"));
  CHECK(chair_Assembly_present_count(&assembly) == 3);
  chair_drop_Assembly(&assembly);
}

static void test_the_library_keeps_its_own_copy_of_a_motion(void) {
  chair_Assembly assembly = full_house();
  char packet[] = "Cerrar el año";
  int64_t motion = ACCEPTED(chair_Assembly_move(&assembly, 1, bytes(packet), chair_Matter_ordinary)).ok;
  memset(packet, 0, sizeof packet);

  chair_QuestionOrNone pending = chair_Assembly_pending(&assembly);
  chair_drop_Assembly(&assembly);
  CHECK(pending.is_some && pending.value.id == motion);
  CHECK(says(borrow(pending.value.wording), "Cerrar el año"));
  chair_drop_Question(&pending.value);
}

static void test_malformed_words_are_refused(void) {
  chair_Assembly assembly = full_house();
  REFUSED(chair_Assembly_move(&assembly, 1, bytes("Cerrar el a\xf1o"), chair_Matter_ordinary), not_utf8);
  REFUSED(chair_Assembly_move(&assembly, 1, (chair_Bytes){NULL, 0}, chair_Matter_ordinary), blank_motion);
  CHECK(chair_Assembly_next(&assembly).kind == chair_Next_await_motion);
  chair_drop_Assembly(&assembly);
}

static void test_the_list_of_speakers_is_the_callers_to_free(void) {
  chair_Assembly assembly = full_house();
  int64_t motion = ACCEPTED(chair_Assembly_move(&assembly, 1, bytes("Comprar"), chair_Matter_ordinary)).ok;
  ACCEPTED(chair_Assembly_raise_hand(&assembly, 1, motion));
  ACCEPTED(chair_Assembly_give_floor(&assembly, 1, motion));
  ACCEPTED(chair_Assembly_raise_hand(&assembly, 1, motion));
  ACCEPTED(chair_Assembly_raise_hand(&assembly, 3, motion));

  chair_IntList speakers = chair_Assembly_speakers(&assembly);
  CHECK(speakers.size == 2 && speakers.data[0] == 3 && speakers.data[1] == 1);
  chair_drop_IntList(&speakers);
  chair_drop_Assembly(&assembly);
}

static void test_wild_offsets_are_refused(void) {
  chair_Assembly assembly = full_house();
  int64_t motion = ACCEPTED(chair_Assembly_move(&assembly, 1, bytes("año"), chair_Matter_ordinary)).ok;
  chair_Passage everything = {.question = motion, .start = INT64_MIN, .end = INT64_MAX};
  REFUSED(chair_Assembly_amend(&assembly, 2, &everything, bytes("mes")), no_such_passage);
  chair_Passage half_a_letter = {.question = motion, .start = 0, .end = 2};
  REFUSED(chair_Assembly_amend(&assembly, 2, &half_a_letter, bytes("mes")), no_such_passage);
  chair_drop_Assembly(&assembly);
}

// Returns an assembly under the small caller's bylaws, at which members 1 to 5 are present, member 1
// has moved question 1 and member 2 has seconded it.
static chair_Assembly seconded_motion(void) {
  chair_Bylaws bylaws = usual;
  bylaws.quorum = 3;
  bylaws.second_call_quorum = bylaws.max_turns = (chair_IntOrNone){.is_some = true, .value = 2};
  bylaws.seconds_needed = 1;
  bylaws.special_majority.base = bylaws.closure_majority.base = chair_Base_members_present;
  int64_t members[] = {1, 2, 3, 4, 5};
  chair_Assembly assembly = ACCEPTED(chair_Assembly_new(&bylaws, (chair_IntSlice){members, 5})).ok;
  for (int i = 0; i < 5; i++) ACCEPTED(chair_Assembly_arrive(&assembly, members[i]));
  ACCEPTED(chair_Assembly_move(&assembly, 1, bytes("Comprar dos notebooks"), chair_Matter_ordinary));
  ACCEPTED(chair_Assembly_second(&assembly, 2, 1));
  return assembly;
}

static void test_a_stray_ballot_or_matter_is_refused(void) {
  chair_Assembly assembly = seconded_motion();
  int64_t vote = ACCEPTED(chair_Assembly_open_vote(&assembly, 1)).ok;
  REFUSED(chair_Assembly_cast(&assembly, 1, vote, 3), no_such_choice);
  REFUSED(chair_Assembly_cast(&assembly, 1, vote, 7), no_such_choice);
  REFUSED(chair_Assembly_cast(&assembly, 1, vote, 255), no_such_choice);
  ACCEPTED(chair_Assembly_cast(&assembly, 1, vote, chair_Choice_yes));
  ACCEPTED(chair_Assembly_cancel_vote(&assembly, vote));
  ACCEPTED(chair_Assembly_withdraw(&assembly, 1, 1));

  REFUSED(chair_Assembly_move(&assembly, 1, bytes("Vender"), 7), no_such_matter);
  CHECK(ACCEPTED(chair_Assembly_move(&assembly, 1, bytes("Vender"), chair_Matter_ordinary)).ok == 2);
  chair_drop_Assembly(&assembly);
}

static void test_a_wide_number_isnt_taken_for_its_low_byte(void) {
  chair_Assembly assembly = full_house();
  REFUSED(chair_Assembly_move(&assembly, 1, bytes("Vender"), 256 + chair_Matter_ordinary), no_such_matter);
  ACCEPTED(chair_Assembly_move(&assembly, 1, bytes("Vender"), chair_Matter_ordinary));
  ACCEPTED(chair_Assembly_open_vote(&assembly, 1));
  REFUSED(chair_Assembly_cast(&assembly, 1, 1, 256 + chair_Choice_yes), no_such_choice);
  chair_drop_Assembly(&assembly);
}

enum { crowd_size = 3000, connection_count = 4 };

// Returns a large assembly with everyone present, at which question 1 is a motion of 1 MiB.
static chair_Assembly crowded_house_under(const chair_Bylaws *bylaws) {
  static int64_t crowd[crowd_size];
  for (int i = 0; i < crowd_size; i++) crowd[i] = i;
  chair_Assembly assembly =
      ACCEPTED(chair_Assembly_new(bylaws, (chair_IntSlice){crowd, crowd_size})).ok;
  for (int i = 0; i < crowd_size; i++) ACCEPTED(chair_Assembly_arrive(&assembly, i));

  static char wording[(1 << 20) + 1];
  memset(wording, 'a', sizeof wording - 1);
  ACCEPTED(chair_Assembly_move(&assembly, 0, bytes(wording), chair_Matter_ordinary));
  return assembly;
}

static chair_Assembly crowded_house(void) { return crowded_house_under(&usual); }

static void test_a_whole_crowd_speaks_before_anyone_speaks_again(void) {
  chair_Assembly assembly = crowded_house();
  for (int member = 0; member < crowd_size; member++) {
    ACCEPTED(chair_Assembly_raise_hand(&assembly, member, 1));
    int64_t speech = ACCEPTED(chair_Assembly_give_floor(&assembly, member, 1)).ok;
    ACCEPTED(chair_Assembly_end_speech(&assembly, speech));
    ACCEPTED(chair_Assembly_raise_hand(&assembly, member, 1));
  }

  chair_Next next = chair_Assembly_next(&assembly);
  CHECK(next.kind == chair_Next_give_floor && next.give_floor == 0);
  chair_drop_Assembly(&assembly);
}

static void test_a_crowd_that_leaves_blocks_neither_a_drop_nor_a_withdrawal(void) {
  chair_Assembly assembly = crowded_house();
  for (int member = 0; member < crowd_size; member++)
    ACCEPTED(chair_Assembly_raise_hand(&assembly, member, 1));
  REFUSED(chair_Assembly_withdraw(&assembly, 0, 1), speakers_waiting);

  int64_t closure = ACCEPTED(chair_Assembly_move_closure(&assembly, 1, 1)).ok;
  int64_t vote = ACCEPTED(chair_Assembly_open_vote(&assembly, closure)).ok;
  ACCEPTED(chair_Assembly_mark_special(&assembly, 1));
  ACCEPTED(chair_Assembly_cast(&assembly, 1, vote, chair_Choice_yes));
  for (int member = 1; member < crowd_size; member++) ACCEPTED(chair_Assembly_leave(&assembly, member));
  chair_IntOrNone needed = chair_Assembly_ballots_needed(&assembly);
  CHECK(needed.is_some && needed.value == 1);
  REFUSED(chair_Assembly_close_vote(&assembly, vote), too_few_ballots);

  ACCEPTED(chair_Assembly_cancel_vote(&assembly, vote));
  ACCEPTED(chair_Assembly_drop_question(&assembly, closure));
  ACCEPTED(chair_Assembly_withdraw(&assembly, 0, 1));
  chair_drop_Assembly(&assembly);
}

// Has members 1 and 2 vote to postpone, under bylaws that need no seconds.
static void vote_to_postpone(chair_Assembly *assembly, int64_t question) {
  int64_t postponement = ACCEPTED(chair_Assembly_move_postponement(assembly, 1, question)).ok;
  int64_t vote = ACCEPTED(chair_Assembly_open_vote(assembly, postponement)).ok;
  for (int member = 1; member <= 2; member++)
    ACCEPTED(chair_Assembly_cast(assembly, member, vote, chair_Choice_yes));
  chair_Decision decision = ACCEPTED(chair_Assembly_close_vote(assembly, vote)).ok;
  CHECK(decision.is_adopted && decision.question.purpose.kind == chair_Purpose_postponement);
  chair_drop_Decision(&decision);
}

static void test_a_long_motion_comes_back_with_a_crowd_of_hands(void) {
  chair_Assembly assembly = crowded_house();
  for (int member = 0; member < crowd_size; member++)
    ACCEPTED(chair_Assembly_raise_hand(&assembly, member, 1));
  vote_to_postpone(&assembly, 1);
  CHECK(!chair_Assembly_postponed_at(&assembly, INT64_MIN).is_some);
  chair_PostponedMotionOrNone listed = chair_Assembly_postponed_at(&assembly, 0);
  ACCEPTED(chair_Assembly_resume(&assembly, 1));

  chair_IntList speakers = chair_Assembly_speakers(&assembly);
  CHECK(speakers.size == crowd_size);
  for (int member = 0; member < crowd_size; member++) CHECK(speakers.data[member] == member);
  chair_drop_IntList(&speakers);
  chair_drop_Assembly(&assembly);

  // What was listed is the caller's own copy.
  CHECK(listed.is_some && listed.value.cause == chair_Cause_by_vote);
  CHECK(listed.value.questions.size == 1);
  chair_Text wording = listed.value.questions.data[0].wording;
  CHECK(wording.size == 1 << 20 && wording.data[wording.size - 1] == 'a');
  chair_drop_PostponedMotion(&listed.value);
}

static void test_a_whole_crowd_may_stand_aside_and_still_postpone(void) {
  chair_Assembly assembly = crowded_house();
  REFUSED(chair_Assembly_stand_aside(&assembly, INT64_MIN, 1), not_a_member);
  for (int member = 2; member < crowd_size; member++)
    ACCEPTED(chair_Assembly_stand_aside(&assembly, member, 1));
  for (int member = 0; member < 2; member++) ACCEPTED(chair_Assembly_leave(&assembly, member));
  chair_Next next = chair_Assembly_next(&assembly);
  CHECK(next.kind == chair_Next_await_voters && next.await_voters == 2);
  REFUSED(chair_Assembly_drop_question(&assembly, 1), already_seconded);

  for (int member = 0; member < 2; member++) {
    ACCEPTED(chair_Assembly_arrive(&assembly, member));
    ACCEPTED(chair_Assembly_stand_aside(&assembly, member, 1));
  }
  next = chair_Assembly_next(&assembly);
  CHECK(next.kind == chair_Next_drop_question && next.drop_question == 1);
  REFUSED(chair_Assembly_open_vote(&assembly, 1), too_few_voters);

  vote_to_postpone(&assembly, 1);
  CHECK(!chair_Assembly_is_standing_aside(&assembly, 0));
  ACCEPTED(chair_Assembly_resume(&assembly, 1));
  for (int member = 0; member < crowd_size; member++)
    CHECK(chair_Assembly_is_standing_aside(&assembly, member));
  ACCEPTED(chair_Assembly_drop_question(&assembly, 1));
  chair_drop_Assembly(&assembly);
}

enum { backlog_size = 5000 };

static int64_t move_to_buy(chair_Assembly *assembly) {
  return ACCEPTED(chair_Assembly_move(assembly, 1, bytes("Comprar"), chair_Matter_ordinary)).ok;
}

static void test_a_long_backlog_comes_back_in_order(void) {
  chair_Assembly assembly = full_house();
  for (int i = 0; i < backlog_size; i++) vote_to_postpone(&assembly, move_to_buy(&assembly));
  for (int member = 2; member <= 3; member++) ACCEPTED(chair_Assembly_leave(&assembly, member));
  for (int i = 0; i < backlog_size; i++)
    ACCEPTED(chair_Assembly_postpone_without_quorum(&assembly, move_to_buy(&assembly)));
  CHECK(chair_Assembly_postponed_count(&assembly) == 2 * backlog_size);

  // Each motion that was postponed by vote took two ids.
  ACCEPTED(chair_Assembly_arrive(&assembly, 2));
  for (int64_t motion = 2 * backlog_size + 1; motion <= 3 * backlog_size; motion++) {
    chair_Next next = chair_Assembly_next(&assembly);
    CHECK(next.kind == chair_Next_resume && next.resume == motion);
    ACCEPTED(chair_Assembly_resume(&assembly, motion));
    ACCEPTED(chair_Assembly_withdraw(&assembly, 1, motion));
  }

  CHECK(chair_Assembly_next(&assembly).kind == chair_Next_await_motion);
  CHECK(chair_Assembly_postponed_count(&assembly) == backlog_size);
  chair_drop_Assembly(&assembly);
}

// The library has no lock, so a server with threads holds its own around each call.
static pthread_mutex_t lock = PTHREAD_MUTEX_INITIALIZER;

// Runs `work` on one thread for each connection, all at once, and waits for them to finish.
static void run_on_each_thread(void *(*work)(void *), chair_Assembly *assembly) {
  pthread_t threads[connection_count];
  for (int i = 0; i < connection_count; i++)
    CHECK(pthread_create(&threads[i], NULL, work, assembly) == 0);
  for (int i = 0; i < connection_count; i++) pthread_join(threads[i], NULL);
}

static int ballots_accepted;

static void *vote_for_everyone(void *assembly) {
  for (int member = 0; member < crowd_size; member++) {
    pthread_mutex_lock(&lock);
    ACCEPTED(chair_Assembly_arrive(assembly, member));
    chair_NothingOrRefusal result = chair_Assembly_cast(assembly, member, 1, chair_Choice_yes);
    if (result.kind == chair_NothingOrRefusal_ok) ballots_accepted++;
    else CHECK(result.failed == chair_Refusal_already_voted);
    pthread_mutex_unlock(&lock);
  }
  return NULL;
}

static void test_members_who_vote_on_several_threads_count_once(void) {
  chair_Assembly assembly = crowded_house();
  ACCEPTED(chair_Assembly_open_vote(&assembly, 1));
  run_on_each_thread(vote_for_everyone, &assembly);

  chair_Decision decision = ACCEPTED(chair_Assembly_close_vote(&assembly, 1)).ok;
  CHECK(ballots_accepted == crowd_size && decision.tally.yes == crowd_size);
  CHECK(decision.question.wording.size == 1 << 20);
  chair_drop_Decision(&decision);
  chair_drop_Assembly(&assembly);
}

static void *stand_odd_members_aside(void *assembly) {
  for (int member = 1; member < crowd_size; member += 2) {
    pthread_mutex_lock(&lock);
    ACCEPTED(chair_Assembly_stand_aside(assembly, member, 1));
    CHECK(chair_Assembly_next(assembly).kind == chair_Next_open_vote);
    pthread_mutex_unlock(&lock);
  }
  return NULL;
}

static void test_half_a_crowd_that_stands_aside_on_several_threads_isnt_counted(void) {
  chair_Assembly assembly = crowded_house();
  run_on_each_thread(stand_odd_members_aside, &assembly);

  ACCEPTED(chair_Assembly_open_vote(&assembly, 1));
  for (int member = 0; member < crowd_size; member += 2) {
    ACCEPTED(chair_Assembly_cast(&assembly, member, 1, chair_Choice_yes));
    REFUSED(chair_Assembly_cast(&assembly, member + 1, 1, chair_Choice_no), standing_aside);
  }

  chair_Decision decision = ACCEPTED(chair_Assembly_close_vote(&assembly, 1)).ok;
  CHECK(decision.tally.yes == crowd_size / 2 && decision.tally.no == 0 && decision.tally.silent == 0);
  chair_drop_Decision(&decision);
  chair_drop_Assembly(&assembly);
}

static int postponements_accepted, resumptions_accepted;

static void *postpone_and_resume(void *assembly) {
  for (int i = 0; i < 1000; i++) {
    pthread_mutex_lock(&lock);
    if (i % 2 == 0)
      postponements_accepted +=
          chair_Assembly_postpone_without_quorum(assembly, 1).kind == chair_NothingOrRefusal_ok;
    else resumptions_accepted += chair_Assembly_resume(assembly, 1).kind == chair_NothingOrRefusal_ok;
    CHECK(chair_Assembly_postponed_count(assembly) + chair_Assembly_depth(assembly) == 1);
    pthread_mutex_unlock(&lock);
  }
  return NULL;
}

static void test_a_motion_that_several_threads_postpone_and_resume_is_never_doubled(void) {
  chair_Assembly assembly = seconded_motion();
  for (int member = 3; member <= 5; member++) ACCEPTED(chair_Assembly_leave(&assembly, member));
  run_on_each_thread(postpone_and_resume, &assembly);

  CHECK(postponements_accepted > 0 && resumptions_accepted == postponements_accepted);
  chair_drop_Assembly(&assembly);
}

static void test_a_crowds_vote_is_kept_from_the_ballot_that_makes_it_certain(void) {
  chair_Assembly assembly = crowded_house();
  for (int noes = crowd_size / 2 - 1; noes <= crowd_size / 2; noes++) {
    int64_t vote = ACCEPTED(chair_Assembly_open_vote(&assembly, 1)).ok;
    for (int member = 0; member < noes; member++)
      ACCEPTED(chair_Assembly_cast(&assembly, member, vote, chair_Choice_no));
    // With half against, the rest could only make a tie.
    if (noes < crowd_size / 2) ACCEPTED(chair_Assembly_cancel_vote(&assembly, vote));
    else REFUSED(chair_Assembly_cancel_vote(&assembly, vote), outcome_certain);
  }
  chair_drop_Assembly(&assembly);
}

static int closures_accepted;

static void *move_closures_for_everyone(void *assembly) {
  for (int member = 0; member < crowd_size; member++) {
    pthread_mutex_lock(&lock);
    chair_IntOrRefusal result = chair_Assembly_move_closure(assembly, member, 1);
    if (result.kind == chair_IntOrRefusal_ok) {
      closures_accepted++;
      if (member % 2 == 0) ACCEPTED(chair_Assembly_drop_question(assembly, result.ok));
      else ACCEPTED(chair_Assembly_withdraw(assembly, member, result.ok));
    } else CHECK(result.failed == chair_Refusal_too_many_unseconded);
    pthread_mutex_unlock(&lock);
  }
  return NULL;
}

static void test_members_who_stall_on_several_threads_get_two_tries_each(void) {
  chair_Bylaws bylaws = usual;
  bylaws.seconds_needed = 1;
  chair_Assembly assembly = crowded_house_under(&bylaws);
  ACCEPTED(chair_Assembly_second(&assembly, 1, 1));
  run_on_each_thread(move_closures_for_everyone, &assembly);

  CHECK(closures_accepted == 2 * crowd_size);
  CHECK(chair_Assembly_next(&assembly).kind == chair_Next_open_vote);
  chair_drop_Assembly(&assembly);
}

int main(void) {
  test_bylaws_left_at_zero_are_refused();
  test_a_refusal_says_why();
  test_the_library_keeps_its_own_copy_of_a_motion();
  test_malformed_words_are_refused();
  test_the_list_of_speakers_is_the_callers_to_free();
  test_wild_offsets_are_refused();
  test_a_stray_ballot_or_matter_is_refused();
  test_a_wide_number_isnt_taken_for_its_low_byte();
  test_a_whole_crowd_speaks_before_anyone_speaks_again();
  test_a_crowd_that_leaves_blocks_neither_a_drop_nor_a_withdrawal();
  test_a_long_motion_comes_back_with_a_crowd_of_hands();
  test_a_whole_crowd_may_stand_aside_and_still_postpone();
  test_a_long_backlog_comes_back_in_order();
  test_members_who_vote_on_several_threads_count_once();
  test_half_a_crowd_that_stands_aside_on_several_threads_isnt_counted();
  test_a_motion_that_several_threads_postpone_and_resume_is_never_doubled();
  test_a_crowds_vote_is_kept_from_the_ballot_that_makes_it_certain();
  test_members_who_stall_on_several_threads_get_two_tries_each();
}
