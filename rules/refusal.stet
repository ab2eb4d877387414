// Why the library turned down a report. To show these in Spanish, a server switches on the case.
pub table Refusal     | description: Str {
  not_a_member        | "that person isn't on the roll"
  no_second_call      | "the bylaws have no second call"
  not_present         | "that member isn't present"
  not_utf8            | "the words aren't valid UTF-8"
  blank_motion        | "a motion can't be blank"
  business_pending    | "the pending question has to be settled first"
  not_pending         | "that isn't the pending question"
  own_question        | "the mover can't second their own question"
  already_seconded    | "the question has the seconds that it needs"
  not_the_mover       | "only the mover can withdraw a question"
  needs_seconds       | "the question hasn't been seconded"
  no_quorum           | "too few members are present"
  vote_in_progress    | "a vote is in progress"
  vote_not_open       | "that vote isn't open"
  arrived_late        | "that member wasn't present when the vote opened"
  already_voted       | "that member has already voted"
  not_on_stack        | "that question isn't before the assembly"
  no_turns_left       | "that member has used all of their turns on this question"
  out_of_turn         | "that member isn't the next speaker"
  floor_taken         | "someone has the floor"
  not_speaking        | "that speech isn't in progress"
  speakers_waiting    | "members are waiting to speak"
  too_many_amendments | "the bylaws allow no amendment at this depth"
  wording_changed     | "the wording has changed since that passage was chosen"
  no_such_passage     | "the wording has no such passage"
  ambiguous_passage   | "those words appear more than once"
  already_amended     | "a question that has been amended can't be withdrawn"
  debate_closed       | "that question isn't open to debate or amendment"
  no_such_choice      | "a ballot has to be a yes, a no or an abstention"
  no_such_matter      | "a motion has to be ordinary or special"
  too_few_ballots     | "the vote has fewer ballots than its quorum"
  closure_adopted     | "a question can't be withdrawn once a vote has closed its debate"
  not_the_motion      | "that isn't the motion before the assembly"
  not_postponable     | "only a motion or an amendment can be postponed"
  not_postponed       | "that isn't a postponed motion"
  quorum_present      | "with the quorum present, only a vote postpones a motion"
  resumption_due      | "a motion that was postponed for want of a quorum has to be resumed first"
  standing_aside      | "that member stands aside from this motion and its amendments"
  too_few_voters      | "without those who stand aside, there are fewer voters than the quorum"
  outcome_certain     | "the vote has enough ballots, and no missing one could change its outcome"
  too_many_unseconded | "that member has already made two moves on this question that weren't seconded"
}

// Returns the reason in English. The text is static, and has no zero byte after it. It takes a
// number, because a Refusal that's out of range would abort the server.
export fn Refusal.message(number: Int) -> Str {
  Refusal.all.get(number)?.description else "that number isn't a reason for a refusal"
}
