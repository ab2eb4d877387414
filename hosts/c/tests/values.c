// Tests the values that pass between C and the library: how they're laid out, who frees what, and
// that a bad one from the network is refused without aborting the process.

#include "helpers.h"

static chair_Str borrow(chair_Text text) { return (chair_Str){text.data, text.size}; }

static bool says(chair_Str text, const char *expected) {
  return text.size == strlen(expected) && memcmp(text.data, expected, text.size) == 0;
}

// ---- Who frees what ----

static void test_the_library_keeps_its_own_copy_of_a_motion(void) {
  chair_Assembly assembly = full_house();
  char packet[] = "Cerrar el año";
  int64_t motion = ACCEPTED(chair_Assembly_move(&assembly, 1, bytes(packet), chair_Matter_ordinary)).ok;
  memset(packet, 0, sizeof packet);

  chair_QuestionOrNone pending = chair_Assembly_pending(&assembly);
  chair_drop_Assembly(&assembly);
  CHECK(pending.is_some && pending.value.id == motion);
  CHECK(says(borrow(pending.value.wording), "Cerrar el año"));
  chair_drop_Question(&pending.value);
}

static void test_the_list_of_speakers_is_the_callers_to_free(void) {
  chair_Assembly assembly = full_house();
  int64_t motion = ACCEPTED(chair_Assembly_move(&assembly, 1, bytes("Comprar"), chair_Matter_ordinary)).ok;
  ACCEPTED(chair_Assembly_raise_hand(&assembly, 1, motion));
  ACCEPTED(chair_Assembly_give_floor(&assembly, 1, motion));
  ACCEPTED(chair_Assembly_raise_hand(&assembly, 1, motion));
  ACCEPTED(chair_Assembly_raise_hand(&assembly, 3, motion));

  chair_IntList speakers = chair_Assembly_speakers(&assembly);
  CHECK(speakers.size == 2 && speakers.data[0] == 3 && speakers.data[1] == 1);
  chair_drop_IntList(&speakers);
  chair_drop_Assembly(&assembly);
}

// ---- Bad values ----

static void test_bylaws_left_at_zero_are_refused(void) {
  chair_AssemblyOrBadBylaws made = chair_Assembly_new(&(chair_Bylaws){0}, (chair_IntSlice){roll, 3});
  CHECK(made.kind == chair_AssemblyOrBadBylaws_failed && made.failed == chair_BadBylaws_quorum);
}

static void test_a_refusal_says_why(void) {
  chair_Assembly assembly = full_house();
  REFUSED(chair_Assembly_arrive(&assembly, INT64_MIN), not_a_member);
  CHECK(says(chair_Refusal_message(chair_Refusal_not_a_member), "that person isn't on the roll"));
  CHECK(says(chair_Refusal_message(255), "that number isn't a reason for a refusal"));
  CHECK(chair_Assembly_present_count(&assembly) == 3);
  chair_drop_Assembly(&assembly);
}

static void test_malformed_words_are_refused(void) {
  chair_Assembly assembly = full_house();
  REFUSED(chair_Assembly_move(&assembly, 1, bytes("Cerrar el a\xf1o"), chair_Matter_ordinary), not_utf8);
  REFUSED(chair_Assembly_move(&assembly, 1, (chair_Bytes){NULL, 0}, chair_Matter_ordinary), blank_motion);
  CHECK(chair_Assembly_next(&assembly).kind == chair_Next_await_motion);
  chair_drop_Assembly(&assembly);
}

static void test_wild_offsets_are_refused(void) {
  chair_Assembly assembly = full_house();
  int64_t motion = ACCEPTED(chair_Assembly_move(&assembly, 1, bytes("año"), chair_Matter_ordinary)).ok;
  chair_Passage everything = {.question = motion, .start = INT64_MIN, .end = INT64_MAX};
  REFUSED(chair_Assembly_amend(&assembly, 2, &everything, bytes("mes")), no_such_passage);
  chair_Passage half_a_letter = {.question = motion, .start = 0, .end = 2};
  REFUSED(chair_Assembly_amend(&assembly, 2, &half_a_letter, bytes("mes")), no_such_passage);
  chair_drop_Assembly(&assembly);
}

static void test_a_stray_ballot_or_matter_is_refused(void) {
  chair_Assembly assembly = seconded_motion();
  int64_t vote = ACCEPTED(chair_Assembly_open_vote(&assembly, 1)).ok;
  REFUSED(chair_Assembly_cast(&assembly, 1, vote, 3), no_such_choice);
  REFUSED(chair_Assembly_cast(&assembly, 1, vote, 7), no_such_choice);
  REFUSED(chair_Assembly_cast(&assembly, 1, vote, 255), no_such_choice);
  ACCEPTED(chair_Assembly_cast(&assembly, 1, vote, chair_Choice_yes));
  ACCEPTED(chair_Assembly_cancel_vote(&assembly, vote));
  ACCEPTED(chair_Assembly_withdraw(&assembly, 1, 1));

  REFUSED(chair_Assembly_move(&assembly, 1, bytes("Vender"), 7), no_such_matter);
  CHECK(ACCEPTED(chair_Assembly_move(&assembly, 1, bytes("Vender"), chair_Matter_ordinary)).ok == 2);
  chair_drop_Assembly(&assembly);
}

static void test_a_wide_number_isnt_taken_for_its_low_byte(void) {
  chair_Assembly assembly = full_house();
  REFUSED(chair_Assembly_move(&assembly, 1, bytes("Vender"), 256 + chair_Matter_ordinary), no_such_matter);
  ACCEPTED(chair_Assembly_move(&assembly, 1, bytes("Vender"), chair_Matter_ordinary));
  ACCEPTED(chair_Assembly_open_vote(&assembly, 1));
  REFUSED(chair_Assembly_cast(&assembly, 1, 1, 256 + chair_Choice_yes), no_such_choice);
  chair_drop_Assembly(&assembly);
}

int main(void) {
  test_the_library_keeps_its_own_copy_of_a_motion();
  test_the_list_of_speakers_is_the_callers_to_free();
  test_bylaws_left_at_zero_are_refused();
  test_a_refusal_says_why();
  test_malformed_words_are_refused();
  test_wild_offsets_are_refused();
  test_a_stray_ballot_or_matter_is_refused();
  test_a_wide_number_isnt_taken_for_its_low_byte();
}
