// The settings that the server supplies. They're plain numbers that `check` tests, because a ranged
// type would abort the server for a mistake in its configuration.

import ./majority { Majority }
import ./question { Purpose }

pub data Bylaws {
  // How many members must be present for a vote to open, from 1 to the size of the roll.
  quorum: Int,
  // The quorum once the server reports the second call, from 1 to `quorum`, if there is one.
  second_call_quorum: Int?,
  // How many members besides the mover must second a question, which may be 0.
  seconds_needed: Int,
  // How many times a member may speak on one question, if there's a limit. It's at least 1.
  max_turns: Int?,
  // How many amendments may be stacked on a motion. With 2, an amendment can itself be amended.
  max_amendment_depth: Int,
  // What adopts an ordinary motion, and any amendment or postponement.
  ordinary_majority: Majority,
  // What adopts a special motion, such as a merger. Its share is no lower than the ordinary one's,
  // and it's of those present if the ordinary one is.
  special_majority: Majority,
  // What closes debate while members are still waiting to speak.
  closure_majority: Majority,
}

// The setting that's out of range.
pub type BadBylaws =
  | quorum
  | second_call_quorum
  | seconds_needed
  | max_turns
  | max_amendment_depth
  | ordinary_majority
  | special_majority
  | closure_majority

// Whether an assembly of this many members could be held under these bylaws.
pub spec fn Bylaws.is_workable(self, roll_size: Int) -> Bool {
  1 <= (@second_call_quorum else @quorum) <= @quorum <= roll_size
    and 0 <= @seconds_needed <= roll_size - 1
    and (@max_turns else 1) >= 1
    and @max_amendment_depth >= 0
    and @ordinary_majority.is_fair()
    and @special_majority.is_fair()
    and not @special_majority.is_ever_easier_than(@ordinary_majority)
    and @closure_majority.is_fair()
}

pub fn Bylaws.check(self, roll_size: Int) fails BadBylaws {
  claim succeeds == @is_workable(roll_size)

  if not 1 <= @quorum <= roll_size { fail :quorum }
  if @second_call_quorum is some(lower) and not 1 <= lower <= @quorum { fail :second_call_quorum }
  if not 0 <= @seconds_needed < roll_size { fail :seconds_needed }
  if @max_turns is some(limit) and limit < 1 { fail :max_turns }
  if @max_amendment_depth < 0 { fail :max_amendment_depth }
  if not @ordinary_majority.is_valid() { fail :ordinary_majority }
  if not @special_majority.is_valid() { fail :special_majority }
  if @special_majority.is_ever_easier_than(@ordinary_majority) { fail :special_majority }
  if not @closure_majority.is_valid() { fail :closure_majority }
}

pub fn Bylaws.majority_for(self, purpose: Purpose) -> Majority {
  match purpose {
    :motion(:ordinary) | :amendment(_) | :postponement(_) => @ordinary_majority
    :motion(:special) => @special_majority
    :closure(_) => @closure_majority
  }
}
