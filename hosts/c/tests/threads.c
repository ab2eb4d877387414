// Tests an assembly that several threads report to at once, as a server's connections do.

#include "helpers.h"

#include <pthread.h>

enum { connection_count = 4 };

// The library has no lock, so a server with threads holds its own around each call.
static pthread_mutex_t lock = PTHREAD_MUTEX_INITIALIZER;

// Runs `work` on one thread for each connection, all at once, and waits for them to finish.
static void run_on_each_thread(void *(*work)(void *), chair_Assembly *assembly) {
  pthread_t threads[connection_count];
  for (int i = 0; i < connection_count; i++)
    CHECK(pthread_create(&threads[i], NULL, work, assembly) == 0);
  for (int i = 0; i < connection_count; i++) pthread_join(threads[i], NULL);
}

static int ballots_accepted;

static void *vote_for_everyone(void *assembly) {
  for (int member = 0; member < crowd_size; member++) {
    pthread_mutex_lock(&lock);
    ACCEPTED(chair_Assembly_arrive(assembly, member));
    chair_NothingOrRefusal result = chair_Assembly_cast(assembly, member, 1, chair_Choice_yes);
    if (result.kind == chair_NothingOrRefusal_ok) ballots_accepted++;
    else CHECK(result.failed == chair_Refusal_already_voted);
    pthread_mutex_unlock(&lock);
  }
  return NULL;
}

static void test_members_who_vote_on_several_threads_count_once(void) {
  chair_Assembly assembly = crowded_house();
  ACCEPTED(chair_Assembly_open_vote(&assembly, 1));
  run_on_each_thread(vote_for_everyone, &assembly);

  chair_Decision decision = ACCEPTED(chair_Assembly_close_vote(&assembly, 1)).ok;
  CHECK(ballots_accepted == crowd_size && decision.tally.yes == crowd_size);
  CHECK(decision.question.wording.size == 1 << 20);
  chair_drop_Decision(&decision);
  chair_drop_Assembly(&assembly);
}

static void *stand_odd_members_aside(void *assembly) {
  for (int member = 1; member < crowd_size; member += 2) {
    pthread_mutex_lock(&lock);
    ACCEPTED(chair_Assembly_stand_aside(assembly, member, 1));
    CHECK(chair_Assembly_next(assembly).kind == chair_Next_open_vote);
    pthread_mutex_unlock(&lock);
  }
  return NULL;
}

static void test_half_a_crowd_that_stands_aside_on_several_threads_isnt_counted(void) {
  chair_Assembly assembly = crowded_house();
  run_on_each_thread(stand_odd_members_aside, &assembly);

  ACCEPTED(chair_Assembly_open_vote(&assembly, 1));
  for (int member = 0; member < crowd_size; member += 2) {
    ACCEPTED(chair_Assembly_cast(&assembly, member, 1, chair_Choice_yes));
    REFUSED(chair_Assembly_cast(&assembly, member + 1, 1, chair_Choice_no), standing_aside);
  }

  chair_Decision decision = ACCEPTED(chair_Assembly_close_vote(&assembly, 1)).ok;
  CHECK(decision.tally.yes == crowd_size / 2 && decision.tally.no == 0 && decision.tally.silent == 0);
  chair_drop_Decision(&decision);
  chair_drop_Assembly(&assembly);
}

static int postponements_accepted, resumptions_accepted;

static void *postpone_and_resume(void *assembly) {
  for (int i = 0; i < 1000; i++) {
    pthread_mutex_lock(&lock);
    if (i % 2 == 0)
      postponements_accepted +=
          chair_Assembly_postpone_without_quorum(assembly, 1).kind == chair_NothingOrRefusal_ok;
    else resumptions_accepted += chair_Assembly_resume(assembly, 1).kind == chair_NothingOrRefusal_ok;
    CHECK(chair_Assembly_postponed_count(assembly) + chair_Assembly_depth(assembly) == 1);
    pthread_mutex_unlock(&lock);
  }
  return NULL;
}

static void test_a_motion_that_several_threads_postpone_and_resume_is_never_doubled(void) {
  chair_Assembly assembly = seconded_motion();
  for (int member = 3; member <= 5; member++) ACCEPTED(chair_Assembly_leave(&assembly, member));
  run_on_each_thread(postpone_and_resume, &assembly);

  CHECK(postponements_accepted > 0 && resumptions_accepted == postponements_accepted);
  chair_drop_Assembly(&assembly);
}

static int closures_accepted;

static void *move_closures_for_everyone(void *assembly) {
  for (int member = 0; member < crowd_size; member++) {
    pthread_mutex_lock(&lock);
    chair_IntOrRefusal result = chair_Assembly_move_closure(assembly, member, 1);
    if (result.kind == chair_IntOrRefusal_ok) {
      closures_accepted++;
      if (member % 2 == 0) ACCEPTED(chair_Assembly_drop_question(assembly, result.ok));
      else ACCEPTED(chair_Assembly_withdraw(assembly, member, result.ok));
    } else CHECK(result.failed == chair_Refusal_too_many_unseconded);
    pthread_mutex_unlock(&lock);
  }
  return NULL;
}

static void test_members_who_stall_on_several_threads_get_two_tries_each(void) {
  chair_Bylaws bylaws = usual;
  bylaws.seconds_needed = 1;
  chair_Assembly assembly = crowded_house_under(&bylaws);
  ACCEPTED(chair_Assembly_second(&assembly, 1, 1));
  run_on_each_thread(move_closures_for_everyone, &assembly);

  CHECK(closures_accepted == 2 * crowd_size);
  CHECK(chair_Assembly_next(&assembly).kind == chair_Next_open_vote);
  chair_drop_Assembly(&assembly);
}

int main(void) {
  test_members_who_vote_on_several_threads_count_once();
  test_half_a_crowd_that_stands_aside_on_several_threads_isnt_counted();
  test_a_motion_that_several_threads_postpone_and_resume_is_never_doubled();
  test_members_who_stall_on_several_threads_get_two_tries_each();
}
