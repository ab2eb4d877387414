// A stand-in for the meeting server, for members 1 to 5. It reads one report from each line of
// standard input, and prints what's in order next. M is a member, Q a question, S a speech and V a
// vote.
//
//   arrive M        leave M                second-call
//   move M WORDS    move-special M WORDS   amend M Q OLD WORDS|NEW WORDS
//   second M Q      withdraw M Q           drop Q        closure M Q
//   raise M Q       lower M Q              floor M Q     done S
//   open Q          yes M V                no M V        abstain M V
//   close V         cancel V               needed        special Q
//   postponement M Q      postpone Q       postponed     resume Q
//   stand-aside M Q       is-aside M

#include "chair.h"

#include <errno.h>
#include <inttypes.h>
#include <stdio.h>
#include <stdlib.h>
#include <string.h>

static chair_Bytes bytes(const char *text) {
  return (chair_Bytes){(const uint8_t *)text, strlen(text)};
}

// The library's text has no zero byte after it.
static void print_text(const char *label, const char *data, size_t size) {
  printf("%s: ", label);
  if (size > 0) fwrite(data, 1, size, stdout);
  putchar('\n');
}

static void print_refusal(chair_Refusal refusal) {
  chair_Str message = chair_Refusal_message(refusal);
  print_text("refused", message.data, message.size);
}

static void show(chair_NothingOrRefusal result) {
  if (result.kind == chair_NothingOrRefusal_failed) print_refusal(result.failed);
}

static bool show_number(const char *label, chair_IntOrRefusal result) {
  if (result.kind == chair_IntOrRefusal_failed) print_refusal(result.failed);
  else printf("%s %" PRId64 "\n", label, result.ok);
  return result.kind == chair_IntOrRefusal_ok;
}

static void amend(chair_Assembly *assembly, int64_t member, int64_t question, char *words) {
  char *bar = strchr(words, '|');
  *bar = '\0';
  chair_PassageOrRefusal found = chair_Assembly_find_passage(assembly, question, bytes(words));
  if (found.kind == chair_PassageOrRefusal_failed) {
    print_refusal(found.failed);
    return;
  }

  if (show_number("question", chair_Assembly_amend(assembly, member, &found.ok, bytes(bar + 1)))) {
    chair_Text preview = chair_Assembly_wording_if_adopted(assembly).value;
    print_text("if adopted", preview.data, preview.size);
    chair_drop_Text(&preview);
  }
}

static void move_postponement(chair_Assembly *assembly, int64_t member, int64_t question) {
  if (show_number("question", chair_Assembly_move_postponement(assembly, member, question))) {
    chair_Question moved = chair_Assembly_pending(assembly).value;
    printf("if adopted: question %" PRId64 " is postponed\n", moved.purpose.postponement);
    chair_drop_Question(&moved);
  }
}

static void close_vote(chair_Assembly *assembly, int64_t vote) {
  chair_DecisionOrRefusal result = chair_Assembly_close_vote(assembly, vote);
  if (result.kind == chair_DecisionOrRefusal_failed) {
    print_refusal(result.failed);
    return;
  }

  const chair_Question *question = &result.ok.question;
  const char *outcome = result.ok.is_adopted ? "adopted" : "rejected";
  if (question->purpose.kind == chair_Purpose_closure) printf("%s: closing debate\n", outcome);
  else if (question->purpose.kind == chair_Purpose_postponement)
    printf("%s: postponing question %" PRId64 "\n", outcome, question->purpose.postponement);
  else print_text(outcome, question->wording.data, question->wording.size);

  chair_Tally tally = result.ok.tally;
  printf("yes %" PRId64 ", no %" PRId64 ", abstained %" PRId64 ", silent %" PRId64 "\n", tally.yes,
         tally.no, tally.abstained, tally.silent);
  chair_drop_Decision(&result.ok);
}

static void print_ballots_needed(const chair_Assembly *assembly) {
  chair_IntOrNone needed = chair_Assembly_ballots_needed(assembly);
  if (needed.is_some) printf("ballots needed: %" PRId64 "\n", needed.value);
  else puts("no vote is open");
}

static void print_postponed(const chair_Assembly *assembly) {
  int64_t count = chair_Assembly_postponed_count(assembly);
  if (count == 0) puts("nothing is postponed");
  for (int64_t position = 0; position < count; position++) {
    chair_PostponedMotion motion = chair_Assembly_postponed_at(assembly, position).value;
    puts(motion.cause == chair_Cause_by_vote ? "postponed by vote" : "postponed for want of a quorum");
    for (size_t level = 0; level < motion.questions.size; level++) {
      const chair_Question *question = &motion.questions.data[level];
      printf("  question %" PRId64 ", ", question->id);
      print_text(level == 0 ? "motion" : "amendment", question->wording.data, question->wording.size);
    }
    chair_drop_PostponedMotion(&motion);
  }
}

static void print_next(const chair_Assembly *assembly) {
  chair_Next next = chair_Assembly_next(assembly);
  printf("next: ");
  switch (next.kind) {
  case chair_Next_await_motion: printf("a motion"); break;
  case chair_Next_await_seconds: printf("%" PRId64 " more to second", next.await_seconds); break;
  case chair_Next_give_floor: printf("call member %" PRId64, next.give_floor); break;
  case chair_Next_hear_speaker: printf("hear member %" PRId64, next.hear_speaker); break;
  case chair_Next_await_quorum: printf("%" PRId64 " more for a quorum", next.await_quorum); break;
  case chair_Next_open_vote: printf("vote on question %" PRId64, next.open_vote); break;
  case chair_Next_await_ballots: printf("ballots for vote %" PRId64, next.await_ballots); break;
  case chair_Next_close_vote: printf("close vote %" PRId64, next.close_vote); break;
  case chair_Next_resume: printf("resume question %" PRId64, next.resume); break;
  case chair_Next_await_voters: printf("%" PRId64 " more who may vote", next.await_voters); break;
  case chair_Next_drop_question: printf("drop question %" PRId64, next.drop_question); break;
  }
  putchar('\n');
}

typedef struct {
  char *text;
  int64_t numbers[2];
  char *words;
} Line;

// Returns whether the line begins with this verb and this many numbers, and reads its parts.
static bool begins(Line *line, const char *verb, int count) {
  if (strncmp(line->text, verb, strlen(verb)) != 0) return false;
  char *rest = line->text + strlen(verb);
  for (int i = 0; i < count; i++) {
    char *start = rest;
    errno = 0;
    line->numbers[i] = strtoll(start, &rest, 10);
    if (*start != ' ' || rest == start || errno != 0) return false;
  }
  line->words = *rest == ' ' ? rest + 1 : rest;
  return *rest == ' ' || *rest == '\0';
}

// The same, for a line with nothing after its numbers.
static bool is(Line *line, const char *verb, int count) {
  return begins(line, verb, count) && *line->words == '\0';
}

// With a second bar, there would be no telling where an amendment's old words end.
static bool has_one_bar(const char *words) {
  const char *bar = strchr(words, '|');
  return bar && !strchr(bar + 1, '|');
}

static void report(chair_Assembly *assembly, char *text, size_t size) {
  Line line = {.text = text};
  const int64_t *n = line.numbers;
  // A zero byte would hide the rest of the line from C's string functions.
  if (strlen(text) != size) puts("can't read that line");
  else if (is(&line, "arrive", 1)) show(chair_Assembly_arrive(assembly, n[0]));
  else if (is(&line, "leave", 1)) show(chair_Assembly_leave(assembly, n[0]));
  else if (is(&line, "second-call", 0)) show(chair_Assembly_begin_second_call(assembly));
  else if (begins(&line, "move", 1))
    show_number("question",
                chair_Assembly_move(assembly, n[0], bytes(line.words), chair_Matter_ordinary));
  else if (begins(&line, "move-special", 1))
    show_number("question",
                chair_Assembly_move(assembly, n[0], bytes(line.words), chair_Matter_special));
  else if (is(&line, "special", 1)) show(chair_Assembly_mark_special(assembly, n[0]));
  else if (is(&line, "stand-aside", 2)) show(chair_Assembly_stand_aside(assembly, n[0], n[1]));
  else if (is(&line, "is-aside", 1))
    printf("stands aside: %s\n", chair_Assembly_is_standing_aside(assembly, n[0]) ? "yes" : "no");
  else if (begins(&line, "amend", 2) && has_one_bar(line.words))
    amend(assembly, n[0], n[1], line.words);
  else if (is(&line, "closure", 2))
    show_number("question", chair_Assembly_move_closure(assembly, n[0], n[1]));
  else if (is(&line, "postponement", 2)) move_postponement(assembly, n[0], n[1]);
  else if (is(&line, "postpone", 1)) show(chair_Assembly_postpone_without_quorum(assembly, n[0]));
  else if (is(&line, "postponed", 0)) print_postponed(assembly);
  else if (is(&line, "resume", 1)) show(chair_Assembly_resume(assembly, n[0]));
  else if (is(&line, "second", 2)) show(chair_Assembly_second(assembly, n[0], n[1]));
  else if (is(&line, "withdraw", 2)) show(chair_Assembly_withdraw(assembly, n[0], n[1]));
  else if (is(&line, "drop", 1)) show(chair_Assembly_drop_question(assembly, n[0]));
  else if (is(&line, "raise", 2)) show(chair_Assembly_raise_hand(assembly, n[0], n[1]));
  else if (is(&line, "lower", 2)) show(chair_Assembly_lower_hand(assembly, n[0], n[1]));
  else if (is(&line, "floor", 2))
    show_number("speech", chair_Assembly_give_floor(assembly, n[0], n[1]));
  else if (is(&line, "done", 1)) show(chair_Assembly_end_speech(assembly, n[0]));
  else if (is(&line, "open", 1)) show_number("vote", chair_Assembly_open_vote(assembly, n[0]));
  else if (is(&line, "yes", 2)) show(chair_Assembly_cast(assembly, n[0], n[1], chair_Choice_yes));
  else if (is(&line, "no", 2)) show(chair_Assembly_cast(assembly, n[0], n[1], chair_Choice_no));
  else if (is(&line, "abstain", 2))
    show(chair_Assembly_cast(assembly, n[0], n[1], chair_Choice_abstain));
  else if (is(&line, "needed", 0)) print_ballots_needed(assembly);
  else if (is(&line, "close", 1)) close_vote(assembly, n[0]);
  else if (is(&line, "cancel", 1)) show(chair_Assembly_cancel_vote(assembly, n[0]));
  else puts("can't read that line");
}

int main(void) {
  chair_Majority over_half = {.comparison = chair_Comparison_more_than, .numerator = 1,
                              .denominator = 2, .base = chair_Base_votes_cast};
  chair_Majority two_thirds = {.comparison = chair_Comparison_at_least, .numerator = 2,
                               .denominator = 3, .base = chair_Base_members_present};
  chair_Bylaws bylaws = {
      .quorum = 3,
      .second_call_quorum = {.is_some = true, .value = 2},
      .seconds_needed = 1,
      .max_turns = {.is_some = true, .value = 2},
      .max_amendment_depth = 2,
      .ordinary_majority = over_half,
      .special_majority = two_thirds,
      .closure_majority = two_thirds,
  };
  int64_t roll[] = {1, 2, 3, 4, 5};
  chair_AssemblyOrBadBylaws made = chair_Assembly_new(&bylaws, (chair_IntSlice){roll, 5});
  if (made.kind == chair_AssemblyOrBadBylaws_failed) {
    fprintf(stderr, "setting %d of the bylaws is out of range\n", made.failed);
    return 1;
  }

  char *text = NULL;
  size_t capacity = 0;
  ssize_t size;
  while ((size = getline(&text, &capacity, stdin)) > 0) {
    if (text[size - 1] == '\n') text[--size] = '\0';
    if (size > 0 && text[size - 1] == '\r') text[--size] = '\0';
    printf("> %s\n", text);
    report(&made.ok, text, size);
    print_next(&made.ok);
    if (fflush(stdout) != 0 || ferror(stdout)) break;
  }

  if (ferror(stdin)) perror("can't read the reports");
  if (ferror(stdout)) perror("can't write the answers");
  free(text);
  chair_drop_Assembly(&made.ok);
  return ferror(stdin) || ferror(stdout) ? 1 : 0;
}
