// The checks and the assemblies that the C tests share. test/hosts.sh builds and runs each of them.

#pragma once

#include "chair.h"

#include <stdio.h>
#include <stdlib.h>
#include <string.h>

#define CHECK(condition)                                                      \
  do {                                                                        \
    if (!(condition)) {                                                       \
      fprintf(stderr, "%s:%d: failed: %s\n", __FILE__, __LINE__, #condition); \
      exit(1);                                                                \
    }                                                                         \
  } while (0)

// Each call that can be refused has a result type of its own, and they all number their cases alike.
#define ACCEPTED(call)                                 \
  ({                                                   \
    __auto_type accepted = (call);                     \
    CHECK(accepted.kind == chair_NothingOrRefusal_ok); \
    accepted;                                          \
  })

#define REFUSED(call, reason)                             \
  do {                                                    \
    __auto_type refused = (call);                         \
    CHECK(refused.kind == chair_NothingOrRefusal_failed); \
    CHECK(refused.failed == chair_Refusal_##reason);      \
  } while (0)

static const chair_Bylaws usual = {
    .quorum = 2,
    .max_amendment_depth = 2,
    .ordinary_majority = {.comparison = chair_Comparison_more_than, .numerator = 1, .denominator = 2},
    .special_majority = {.comparison = chair_Comparison_at_least, .numerator = 2, .denominator = 3},
    .closure_majority = {.comparison = chair_Comparison_at_least, .numerator = 2, .denominator = 3},
};
static const int64_t roll[] = {1, 2, 3};

static inline chair_Bytes bytes(const char *text) { return (chair_Bytes){(const uint8_t *)text, strlen(text)}; }

// Returns an assembly at which members 1 to 3 are all present.
static inline chair_Assembly full_house(void) {
  chair_AssemblyOrBadBylaws made = chair_Assembly_new(&usual, (chair_IntSlice){roll, 3});
  CHECK(made.kind == chair_AssemblyOrBadBylaws_ok);
  for (int64_t member = 1; member <= 3; member++) ACCEPTED(chair_Assembly_arrive(&made.ok, member));
  return made.ok;
}

// Returns an assembly under the small caller's bylaws, at which members 1 to 5 are present, member 1
// has moved question 1 and member 2 has seconded it.
static inline chair_Assembly seconded_motion(void) {
  chair_Bylaws bylaws = usual;
  bylaws.quorum = 3;
  bylaws.second_call_quorum = bylaws.max_turns = (chair_IntOrNone){.is_some = true, .value = 2};
  bylaws.seconds_needed = 1;
  bylaws.special_majority.base = bylaws.closure_majority.base = chair_Base_members_present;
  int64_t members[] = {1, 2, 3, 4, 5};
  chair_Assembly assembly = ACCEPTED(chair_Assembly_new(&bylaws, (chair_IntSlice){members, 5})).ok;
  for (int i = 0; i < 5; i++) ACCEPTED(chair_Assembly_arrive(&assembly, members[i]));
  ACCEPTED(chair_Assembly_move(&assembly, 1, bytes("Comprar dos notebooks"), chair_Matter_ordinary));
  ACCEPTED(chair_Assembly_second(&assembly, 2, 1));
  return assembly;
}

enum { crowd_size = 3000 };

// Returns a large assembly with everyone present, at which question 1 is a motion of 1 MiB.
static inline chair_Assembly crowded_house_under(const chair_Bylaws *bylaws) {
  static int64_t crowd[crowd_size];
  for (int i = 0; i < crowd_size; i++) crowd[i] = i;
  chair_Assembly assembly =
      ACCEPTED(chair_Assembly_new(bylaws, (chair_IntSlice){crowd, crowd_size})).ok;
  for (int i = 0; i < crowd_size; i++) ACCEPTED(chair_Assembly_arrive(&assembly, i));

  static char wording[(1 << 20) + 1];
  memset(wording, 'a', sizeof wording - 1);
  ACCEPTED(chair_Assembly_move(&assembly, 0, bytes(wording), chair_Matter_ordinary));
  return assembly;
}

static inline chair_Assembly crowded_house(void) { return crowded_house_under(&usual); }
