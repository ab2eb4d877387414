// How many votes it takes to adopt a question.

// Those who could have voted and didn't are `silent`.
pub data Tally { yes: Size, no: Size, abstained: Size, silent: Size }

// Whether a vote could go from this tally to another, as any of its silent members cast ballots.
pub spec fn Tally.could_become(self, later: Tally) -> Bool {
  later.yes >= @yes
    and later.no >= @no
    and later.abstained >= @abstained
    and later.yes + later.no + later.abstained + later.silent == @yes + @no + @abstained + @silent
}

// What a majority is a share of.
pub type Base =
  // Yes and no. An abstention has no effect.
  | votes_cast
  // Everyone who was present when the vote opened, and doesn't stand aside from it. An abstention
  // or a silence works like a no.
  | members_present

pub type Comparison = more_than | at_least

// The share that must vote yes, such as more than 1/2 of the votes cast.
pub data Majority { comparison: Comparison, numerator: Int, denominator: Int, base: Base }

// Whether `part` out of `whole` makes this share, with no rounding.
pub spec fn Majority.is_met_by(self, part: Int, whole: Int) -> Bool {
  margin = part * @denominator - whole * @numerator
  margin > 0 or (margin == 0 and @comparison is :at_least)
}

// Whether everyone together makes this share, and one in two doesn't.
pub spec fn Majority.is_fair(self) -> Bool {
  @denominator > 0 and @is_met_by(1, 1) and not @is_met_by(1, 2)
}

// Whether a vote comes out the same way, whatever its silent members do.
pub spec fn Majority.is_certain(self, tally: Tally) -> Bool {
  every later: Tally {
    if tally.could_become(later) { @is_reached(later) == @is_reached(tally) }
  }
}

// Returns whether a unanimous vote would reach this share, and a tie wouldn't.
pub fn Majority.is_valid(self) -> Bool {
  claim result == @is_fair()

  if not 1 <= @numerator <= @denominator { return false }
  rest = @denominator - @numerator
  match @comparison {
    :more_than => @numerator >= rest and rest > 0
    :at_least => @numerator > rest
  }
}

// Returns whether this has a lower share than another majority, or overlooks the abstentions that
// the other counts.
pub fn Majority.is_ever_easier_than(self, other: Majority) -> Bool {
  if @base is :votes_cast and other.base is :members_present { return true }
  share = i128(@numerator) * other.denominator
  other_share = i128(other.numerator) * @denominator
  share < other_share
    or (share == other_share and @comparison is :at_least and other.comparison is :more_than)
}

pub fn Majority.is_reached(self, tally: Tally) -> Bool {
  // **Majority.** The share is exact, with no rounding.
  spec whole = tally.yes
    + tally.no
    + (if @base is :members_present { tally.abstained + tally.silent } else { 0 })
  claim result == (tally.yes > 0 and @is_met_by(tally.yes, whole))

  // A question needs more yeses than noes, and a unanimous assembly always adopts it.
  claim if @is_valid() and result { tally.yes > tally.no }
  claim if @is_valid() and tally.yes > 0 and tally.no + tally.abstained + tally.silent == 0 {
    result
  }

  counted = match @base {
    :votes_cast => tally.yes + tally.no
    :members_present => tally.yes + tally.no + tally.abstained + tally.silent
  }

  // Otherwise no votes at all would be "at least two thirds" of the votes cast.
  if tally.yes == 0 { return false }

  support = i128(tally.yes) * @denominator
  needed = i128(counted) * @numerator
  match @comparison {
    :more_than => support > needed
    :at_least => support >= needed
  }
}
