// The ballots of one vote.

import ./attendance { Member }
import ./majority { Majority, Tally }
import ./refusal { Refusal }

// Votes are numbered from 1. One that's canceled and taken again gets a new number.
pub type VoteId = Int

// Abstaining comes first, so that a choice that C leaves at zero isn't a yes.
pub type Choice = abstain | yes | no

// No function takes or returns a Choice in C, so this is what puts its constants in the header.
export const all_choices = Choice.all

// A ballot comes in as a number, because a Choice that's out of range would abort the server.
pub fn read_choice(number: Int) -> Choice fails Refusal {
  Choice.all.get(number) else fail :no_such_choice
}

pub type Vote {
  pub readonly id: VoteId,
  // The members who were present when it opened, apart from any who stand aside from it.
  pub readonly voters: Set<Member>,
  // The quorum that applied when it opened, which is how many ballots it takes to close it.
  pub readonly quorum: Int,
  pub readonly ballots: Map<Member, Choice>,
}
  // **Counted once.** Each ballot belongs to a different voter.
  claim every member, _ in @ballots { @voters.has(member) }
  // There are enough voters to close it.
  claim 0 <= @quorum <= @voters.size

pub fn Vote.new(id: VoteId, take voters: Set<Member>, quorum: Int) -> Vote {
  proved require 0 <= quorum <= voters.size

  Vote { id, voters, quorum, ballots: Map() }
}

pub fn Vote.cast(edit self, member: Member, choice: Choice) fails Refusal {
  if not @voters.has(member) { fail :arrived_late }
  if @ballots.has(member) { fail :already_voted }
  @ballots[member] = choice
}

// Returns how many voters have yet to cast a ballot.
pub fn Vote.silent_count(self) -> Size {
  proof pigeonhole(@ballots.keys(), member => member, @voters.keys())
  @voters.size - @ballots.size
}

pub fn Vote.ballots_needed(self) -> Int { max(@quorum - @ballots.size, 0) }

pub fn Vote.tally(self) -> Tally {
  // **Counted once.**
  claim result.yes == @ballots.values().count(choice => choice is :yes)
  claim result.no == @ballots.values().count(choice => choice is :no)
  claim result.abstained == @ballots.values().count(choice => choice is :abstain)
  claim result.yes + result.no + result.abstained + result.silent == @voters.size

  choices = @ballots.values()
  var tally = Tally { yes: 0, no: 0, abstained: 0, silent: @silent_count() }
  for choice in choices {
    match choice {
      :yes => tally.yes += 1
      :no => tally.no += 1
      :abstain => tally.abstained += 1
    }
  }

  tally
}

// Returns whether the outcome is the same however the missing ballots go. A voter who has left may
// still return and cast one.
pub fn Vote.is_certain(self, majority: Majority) -> Bool {
  // **Certain votes stand.**
  claim if majority.is_fair() { result == majority.is_certain(@tally()) }

  tally = @tally()
  best = Tally { ..tally, yes: tally.yes + tally.silent, silent: 0 }
  worst = Tally { ..tally, no: tally.no + tally.silent, silent: 0 }
  majority.is_reached(best) == majority.is_reached(worst)
}
