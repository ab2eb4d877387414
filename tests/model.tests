// Runs long, disorderly meetings through the library and through a plain model of the rules in
// README.md and NOTES.md, which shares only the library's data types.

import random
import /chair { Assembly, Cause, Next }
import /rules/bylaws { Bylaws }
import /rules/majority { Base, Comparison, Majority, Tally }
import /rules/question { Matter, Passage, Question }
import /rules/refusal { Refusal }
import /rules/vote { Choice }

const usual = Bylaws {
  quorum: 4,
  second_call_quorum: 3,
  seconds_needed: 1,
  max_turns: 2,
  max_amendment_depth: 2,
  ordinary_majority: Majority {
    comparison: :more_than,
    numerator: 1,
    denominator: 2,
    base: :votes_cast,
  },
  special_majority: Majority {
    comparison: :more_than,
    numerator: 1,
    denominator: 2,
    base: :members_present,
  },
  closure_majority: Majority {
    comparison: :at_least,
    numerator: 3,
    denominator: 4,
    base: :votes_cast,
  },
}

type Verb =
  | arrive
  | leave
  | second_call
  | move
  | move_special
  | move_stray
  | mark_special
  | stand_aside
  | amend
  | move_closure
  | move_postponement
  | postpone
  | resume
  | second
  | drop
  | withdraw
  | raise
  | lower
  | give_floor
  | end_speech
  | open
  | cast
  | cast_stray
  | close
  | cancel

// Each verb uses the fields that it needs. The passage names the question.
data Report {
  verb: Verb,
  member: Int,
  passage: Passage,
  words: Text,
  speech: Int,
  vote: Int,
  choice: Choice,
  // A number that's neither a choice nor a matter.
  stray: Int,
}

data Item {
  id: Int,
  moved: Report,
  wording: Text,
  revision: Int = 0,
  seconders: List<Int> = [],
  is_closed: Bool,
  has_adopted_closure: Bool = false,
  hands: List<Int> = [],
  speeches: List<Int> = [],
}

data Postponed { cause: Cause, items: List<Item> }

data Model {
  bylaws: Bylaws,
  // The members are numbered from 1.
  roll_size: Int,
  quorum: Int,
  present: List<Int> = [],
  items: List<Item> = [],
  postponed: List<Postponed> = [],
  // Each member who has ever stood aside, with the id of that motion.
  stood_aside: List<(Int, Int)> = [],
  // The mover of each question that went without its seconds, with the id of the one under it.
  went_unseconded: List<(Int, Int)> = [],
  speaker: Int? = none,
  is_voting: Bool = false,
  quorum_at_opening: Int = 0,
  voters: List<Int> = [],
  silent: List<Int> = [],
  ballots: List<Choice> = [],
  last_question: Int = 0,
  last_speech: Int = 0,
  last_vote: Int = 0,
}

fn spliced(wording: Str, passage: Passage, words: Str) -> Text {
  "{wording[..passage.start]}{words}{wording[passage.end..]}"
}

fn Item.is_motion_or_amendment(self) -> Bool { @moved.verb is :move | :move_special | :amend }

fn Model.speakers(self) -> List<Int> {
  top = @items.last() else return []
  var speakers = List<Int>()
  for turns in 0..=top.speeches.size {
    for member in top.hands {
      if @present.has(member) and top.speeches.count(other => other == member) == turns {
        speakers.push(member)
      }
    }
  }

  speakers
}

fn Model.seconds_missing(self, item: Item) -> Int { @bylaws.seconds_needed - item.seconders.size }

fn Model.stands_aside(self, member: Int) -> Bool {
  @items.first() is some(motion) and @stood_aside.has((member, motion.id))
}

fn Model.is_left_out(self, member: Int) -> Bool {
  @stands_aside(member) and @items[@items.size - 1].is_motion_or_amendment()
}

fn Model.is_out_of_moves(self, member: Int, item: Item) -> Bool {
  @went_unseconded.count(entry => entry == (member, item.id)) >= 2
}

fn Model.would_be_voters(self) -> List<Int> { @present.filter(member => not @is_left_out(member)) }

fn Model.next(self) -> Next {
  top = @items.last() else {
    unvoted = @postponed.filter(kept => kept.cause is :for_want_of_quorum)
    if unvoted.is_empty() or @present.size < @quorum { return :await_motion }
    return :resume(unvoted[0].items[0].id)
  }

  if @seconds_missing(top) > 0 { return :await_seconds(@seconds_missing(top)) }
  if @is_voting {
    return if @silent.is_empty() { :close_vote(@last_vote) } else { :await_ballots(@last_vote) }
  }

  if @speaker is some(member) { return :hear_speaker(member) }
  if @speakers().first() is some(member) { return :give_floor(member) }
  if @present.size < @quorum { return :await_quorum(@quorum - @present.size) }
  voters = @would_be_voters()
  if voters.size >= @quorum { return :open_vote(top.id) }
  on_roll =
    List.filled_by(@roll_size, index => index + 1).count(member => not @stands_aside(member))
  quorums = [@bylaws.quorum, @bylaws.second_call_quorum else @bylaws.quorum]
  if quorums.all(quorum => on_roll < quorum) { return :drop_question(top.id) }
  :await_voters(@quorum - voters.size)
}

fn Model.tally(self) -> Tally {
  Tally {
    yes: @ballots.count(choice => choice is :yes),
    no: @ballots.count(choice => choice is :no),
    abstained: @ballots.count(choice => choice is :abstain),
    silent: @silent.size,
  }
}

fn Model.ballots_needed(self) -> Int? {
  if @is_voting { max(@quorum_at_opening - @ballots.size, 0) } else { none }
}

type OutOfOrder {}

fn only_if(is_in_order: Bool) {
  if not is_in_order { fail OutOfOrder {} }
}

fn Model.apply(edit self, report: Report) {
  member = report.member
  is_on_open_vote = @is_voting and report.vote == @last_vote
  match report.verb {
    :arrive | :leave => {
      only_if(1 <= member <= @roll_size)
      @present.retain(other => other != member)
      if report.verb is :arrive {
        @present.push(member)
      } else if @speaker == member {
        @speaker = none
      }
    }
    :second_call => @quorum = @bylaws.second_call_quorum else fail OutOfOrder {}
    :move | :move_special => {
      only_if(@present.has(member) and @next() is :await_motion and not report.words.is_blank())
      @push(report)
    }
    :resume => {
      id = report.passage.question
      only_if(@next() is :await_motion or @next() == :resume(id))
      @items = @postponed.first_where(kept => kept.items[0].id == id)?.items else fail OutOfOrder {}
      @postponed.retain(kept => kept.items[0].id != id)
    }
    :move_stray | :cast_stray => fail OutOfOrder {}
    :mark_special => {
      only_if(@items.first()?.id == report.passage.question)
      only_if(not (@is_voting and @items.size == 1))
      @items[0].moved.verb = :move_special
    }
    :stand_aside => {
      only_if(1 <= member <= @roll_size and not @is_voting)
      only_if(@items.first()?.id == report.passage.question)
      @stood_aside.push_unique((member, report.passage.question))
    }
    :raise | :lower => {
      only_if(@present.has(member))
      level = @items.find_where(item => item.id == report.passage.question) else fail OutOfOrder {}
      is_under_vote = @is_voting and level == @items.size - 1
      edit item = @items[level]
      if report.verb is :lower {
        item.hands.retain(other => other != member)
      } else {
        only_if(not (is_under_vote or item.is_closed))
        only_if(@bylaws.max_turns != item.speeches.count(other => other == member))
        item.hands.push_unique(member)
      }
    }
    :end_speech => {
      only_if(@speaker is not none and report.speech == @last_speech)
      @speaker = none
    }
    :cast => {
      only_if(is_on_open_vote and @present.has(member) and @silent.has(member))
      @silent.retain(other => other != member)
      @ballots.push(report.choice)
    }
    :close | :cancel => {
      only_if(is_on_open_vote)
      only_if(if report.verb is :cancel { not @is_decided() } else { @ballots_needed() == 0 })
      @is_voting = false
      if report.verb is :close { @settle() }
    }
    else => @apply_to_pending(report)
  }
}

fn Model.apply_to_pending(edit self, report: Report) {
  Report { member, passage, .. } = report
  only_if(@items.last()?.id == passage.question and not @is_voting)
  level = @items.size - 1
  top = copy @items[level]
  may_act = @present.has(member) and (@speaker is none or @speaker == member)
  is_seconded = @seconds_missing(top) <= 0
  may_postpone = may_act and is_seconded and not @is_out_of_moves(member, top)
  may_move = may_postpone and not top.is_closed
  match report.verb {
    :amend => {
      only_if(may_move and level < @bylaws.max_amendment_depth and passage.revision == top.revision)
      only_if(top.wording.slice(passage.start, passage.end) is not none)
      only_if(not @motion_after(report).is_blank())
      @push(report)
    }
    :move_closure => {
      only_if(may_move and @present.size >= @quorum)
      @push(Report { ..report, words: "" })
    }
    :move_postponement => {
      only_if(may_postpone and top.is_motion_or_amendment() and @present.size >= @quorum)
      @push(Report { ..report, words: "" })
    }
    :postpone => {
      only_if(@next() is :await_quorum(_) and top.is_motion_or_amendment())
      @postponed.push(Postponed { cause: :for_want_of_quorum, items: @items })
      @items = []
    }
    :second => {
      only_if(@present.has(member) and member != top.moved.member)
      @items[level].seconders.push_unique(member)
    }
    :drop | :withdraw => {
      is_wanted = is_seconded and @speakers().any(other => other != member)
      is_kept = top.revision > 0 or top.has_adopted_closure or is_wanted
      may_withdraw = may_act and member == top.moved.member and not is_kept
      may_drop = not is_seconded
        or (not top.is_motion_or_amendment() and @present.size < @quorum)
        or @next() is :drop_question(_)
      only_if(if report.verb is :drop { may_drop } else { may_withdraw })
      @items.truncate(level)
      if not is_seconded and @items.last() is some(under) {
        @went_unseconded.push((top.moved.member, under.id))
      }

      @speaker = none
    }
    :give_floor => {
      only_if(@next() == :give_floor(member))
      @items[level].hands.retain(other => other != member)
      @items[level].speeches.push(member)
      @speaker = member
      @last_speech += 1
    }
    :open => {
      only_if(@next() is :open_vote(_))
      voters = @would_be_voters()
      (@is_voting, @voters, @silent, @ballots) = (true, voters, voters, [])
      @quorum_at_opening = @quorum
      @last_vote += 1
    }
    else => panic("`apply` handles the other verbs")
  }
}

// Returns how the motion would read if this amendment and all those under it were adopted.
fn Model.motion_after(self, amendment: Report) -> Text {
  var motion = amendment.words, passage = amendment.passage
  for item in reverse @items {
    motion = spliced(item.wording, passage, motion)
    passage = item.moved.passage
  }

  motion
}

fn Model.push(edit self, moved: Report) {
  @last_question += 1
  @speaker = none
  is_closed = moved.verb is :move_closure | :move_postponement
  @items.push(Item { id: @last_question, moved, wording: moved.words, is_closed })
}

fn Model.would_adopt(self, tally: Tally) -> Bool {
  Tally { yes, no, abstained, silent } = tally
  Majority { comparison, numerator, denominator, base } = match @items[@items.size - 1].moved.verb {
    :move_special => @bylaws.special_majority
    :move_closure => @bylaws.closure_majority
    else => @bylaws.ordinary_majority
  }

  heads = if base is :votes_cast { yes + no } else { yes + no + abstained + silent }
  fewest_yeses = match comparison {
    :more_than => heads * numerator / denominator + 1
    :at_least => (heads * numerator).ceil_div(denominator)
  }

  yes >= max(fewest_yeses, 1)
}

// Whether the vote can be closed, and every way of casting the missing ballots has the same
// outcome.
fn Model.is_decided(self) -> Bool {
  if @ballots_needed() != 0 { return false }
  now = @tally()
  for yeses in 0..=now.silent {
    for noes in 0..=now.silent - yeses {
      silent = now.silent - yeses - noes
      later = Tally { ..now, yes: now.yes + yeses, no: now.no + noes, silent }
      if @would_adopt(later) != @would_adopt(now) { return false }
    }
  }

  true
}

fn Model.settle(edit self) {
  is_adopted = @would_adopt(@tally())
  item = @items.remove(@items.size - 1)
  if not is_adopted { return }
  if item.moved.verb is :move_postponement {
    @postponed.push(Postponed { cause: :by_vote, items: @items })
    @items = []
    return
  }

  edit under = @items.last() else return
  if item.moved.verb is :move_closure {
    (under.is_closed, under.has_adopted_closure, under.hands) = (true, true, [])
  } else {
    under.wording = spliced(under.wording, item.moved.passage, item.wording)
    under.revision += 1
  }
}

// Whether a reason for refusing this report is true. Several may be, and the library can give any.
fn Model.bears_out(self, report: Report, reason: Refusal) -> Bool {
  Report { verb, member, passage, .. } = report
  match reason {
    :not_a_member => not 1 <= member <= @roll_size
    :not_present => 1 <= member <= @roll_size and not @present.has(member)
    :no_second_call => verb is :second_call and @bylaws.second_call_quorum is none
    :business_pending =>
      verb is :move | :move_special | :move_stray | :resume and not @items.is_empty()
    :blank_motion if verb is :amend => @motion_after(report).is_blank()
    :blank_motion => report.words.is_blank()
    :no_such_matter => verb is :move_stray
    :no_such_choice => verb is :cast_stray
    :not_pending => @items.last()?.id != passage.question
    :not_the_motion => @items.first()?.id != passage.question
    :not_on_stack => @items.all(item => item.id != passage.question)
    :not_postponed => @postponed.all(kept => kept.items[0].id != passage.question)
    :resumption_due => @next() is :resume(due) and (verb is not :resume or due != passage.question)
    :no_quorum => @present.size < @quorum
    :quorum_present => @present.size >= @quorum
    :vote_in_progress => @is_voting
    :vote_not_open => not (@is_voting and report.vote == @last_vote)
    :arrived_late => @is_voting and not @voters.has(member) and not @is_left_out(member)
    :standing_aside => verb is :cast | :cast_stray and @is_voting and @is_left_out(member)
    :too_few_voters => verb is :open and @next() is :await_voters(_) | :drop_question(_)
    :already_voted => @is_voting and @voters.has(member) and not @silent.has(member)
    :too_few_ballots => @ballots_needed() is some(needed) and needed > 0
    :outcome_certain => verb is :cancel and @is_decided()
    :out_of_turn => @speakers().first() != member
    :floor_taken => @speaker is not none
    :not_speaking => @speaker is none or report.speech != @last_speech
    :speakers_waiting => not @speakers().is_empty()
    :too_many_amendments => @items.size > @bylaws.max_amendment_depth
    else => @items.any(item => item.id == passage.question and @is_true_of(item, report, reason))
  }
}

// The same, for a reason that's about the question that the report names.
fn Model.is_true_of(self, item: Item, report: Report, reason: Refusal) -> Bool {
  Report { member, passage, .. } = report
  match reason {
    :own_question => member == item.moved.member
    :not_the_mover => member != item.moved.member
    :already_seconded => @seconds_missing(item) <= 0
    :needs_seconds => @seconds_missing(item) > 0
    :too_many_unseconded =>
      report.verb is :amend | :move_closure | :move_postponement and @is_out_of_moves(member, item)
    :no_turns_left => @bylaws.max_turns == item.speeches.count(other => other == member)
    :wording_changed => passage.revision != item.revision
    :no_such_passage => item.wording.slice(passage.start, passage.end) is none
    :already_amended => item.revision > 0
    :closure_adopted => item.has_adopted_closure
    :debate_closed => item.is_closed and report.verb is not :move_postponement
    :not_postponable => not item.is_motion_or_amendment()
    else => false
  }
}

// Gives a report to the library. `model` hasn't had it yet.
fn deliver(edit assembly: Assembly, report: Report, model: Model) {
  Report { verb, member, passage, words, speech, vote, choice, stray } = report
  question = passage.question
  match verb {
    :arrive => assembly.arrive(member)
    :leave => assembly.leave(member)
    :second_call => assembly.begin_second_call()
    :move => _ = assembly.move(member, words, Int(Matter.ordinary))
    :move_special => _ = assembly.move(member, words, Int(Matter.special))
    :move_stray => _ = assembly.move(member, words, stray)
    :mark_special => assembly.mark_special(question)
    :stand_aside => assembly.stand_aside(member, question)
    :amend => _ = assembly.amend(member, passage, words)
    :move_closure => _ = assembly.move_closure(member, question)
    :move_postponement => _ = assembly.move_postponement(member, question)
    :postpone => assembly.postpone_without_quorum(question)
    :resume => assembly.resume(question)
    :second => assembly.second(member, question)
    :drop => assembly.drop_question(question)
    :withdraw => assembly.withdraw(member, question)
    :raise => assembly.raise_hand(member, question)
    :lower => assembly.lower_hand(member, question)
    :give_floor => {
      number = assembly.give_floor(member, question)
      expect number == model.last_speech + 1
    }
    :end_speech => assembly.end_speech(speech)
    :open => _ = assembly.open_vote(question)
    :cast => assembly.cast(member, vote, Int(choice))
    :cast_stray => assembly.cast(member, vote, stray)
    :cancel => assembly.cancel_vote(vote)
    :close => {
      decision = assembly.close_vote(vote)
      expect decision.tally == model.tally()
      expect decision.is_adopted == model.would_adopt(model.tally())
    }
  }
}

fn pick<T: Copy>(edit rng: random.Rng, options: [T]) -> T { options[rng.below(options.size)] }

// Returns a number that's sometimes out of date.
fn lagging(edit rng: random.Rng, current: Int) -> Int {
  if rng.below(10) == 0 { current - rng.below(3) } else { current }
}

// Half of the reports suit the moment, or few meetings would get as far as amending an amendment.
fn random_report(edit rng: random.Rng, model: Model) -> Report {
  likely: List<Verb> = match model.next() {
    :await_motion => [:arrive, :move, :move_special, :resume]
    :await_seconds(_) => [:second, :second, :second, :drop]
    :give_floor(_) => [:give_floor, :give_floor, :raise]
    :hear_speaker(_) => [:end_speech, :raise]
    :await_quorum(_) => [:arrive, :arrive, :arrive, :postpone]
    :await_voters(_) => [:arrive, :second_call, :move_postponement]
    :drop_question(_) => [:drop, :amend, :move_closure, :move_postponement]
    :open_vote(_) if model.items.last()?.has_adopted_closure == true => [
      :open,
      :withdraw,
      :move_postponement,
    ]
    :open_vote(_) => [:open, :open, :amend, :amend, :amend, :amend, :amend, :raise, :move_closure]
    :await_ballots(_) => [:cast]
    :close_vote(_) => [:close]
    :resume(_) => [:resume]
  }

  verb = if rng.below(2) == 0 { pick(edit rng, likely) } else { pick(edit rng, Verb.all) }
  var member = rng.below(model.roll_size + 1)

  // Only a withdrawal by the mover gets as far as the limits on withdrawing.
  if verb is :withdraw and model.items.last() is some(top) and rng.below(2) == 0 {
    member = top.moved.member
  }

  // Only a member who keeps trying gets as far as the limit on unseconded questions.
  is_move = verb is :amend | :move_closure | :move_postponement
  if is_move and model.went_unseconded.last() is some((mover, _)) and rng.below(2) == 0 {
    member = mover
  }

  var question = lagging(edit rng, model.items.last()?.id else 0)
  if verb is :stand_aside and rng.below(2) == 0 { question = model.items.first()?.id else 0 }
  if not model.postponed.is_empty() and (verb is :resume or rng.below(10) == 0) {
    question = pick(edit rng, pick(edit rng, model.postponed).items).id
  }

  start = rng.below(3)
  Report {
    verb,
    member,
    passage: Passage {
      question,
      revision: lagging(edit rng, model.items.last()?.revision else 0),
      start,
      end: start + rng.below(4),
    },
    words: pick(edit rng, ["", " ", "sí", "año", "dos más"]),
    speech: lagging(edit rng, model.last_speech),
    vote: lagging(edit rng, model.last_vote),
    choice: pick(edit rng, [Choice.yes, :yes, :yes, :no, :abstain]),
    stray: pick(edit rng, [Int.min_value(), -1, 3, 7, 255, 256, 257]),
  }
}

fn random_majority(edit rng: random.Rng) -> Majority {
  shares: List<(Comparison, Int, Int)> = [
    (:more_than, 1, 2),
    (:more_than, 2, 3),
    (:at_least, 3, 5),
    (:at_least, 2, 3),
    (:at_least, 3, 4),
    (:at_least, 1, 1),
  ]

  (comparison, numerator, denominator) = pick(edit rng, shares)
  Majority { comparison, numerator, denominator, base: pick(edit rng, Base.all) }
}

fn random_bylaws(edit rng: random.Rng, roll_size: Int) -> Bylaws {
  quorum = 1 + rng.below(roll_size)
  Bylaws {
    quorum,
    second_call_quorum: if rng.below(2) == 0 { none } else { 1 + rng.below(quorum) },
    seconds_needed: rng.below(roll_size),
    max_turns: if rng.below(4) == 0 { none } else { 1 + rng.below(3) },
    max_amendment_depth: pick(edit rng, [0, 1, 2, 3, 4, Int.max_value()]),
    ordinary_majority: random_majority(edit rng),
    special_majority: random_majority(edit rng),
    closure_majority: random_majority(edit rng),
  }
}

// Whether the bylaws have to be refused for their special majority.
fn is_special_too_easy(bylaws: Bylaws) -> Bool {
  Bylaws { ordinary_majority: ordinary, special_majority: special, .. } = bylaws
  height(special) < height(ordinary)
    or (special.base is :votes_cast and ordinary.base is :members_present)
}

// Each share that's drawn is a whole number of sixtieths.
fn height(majority: Majority) -> (Int, Bool) {
  (60 * majority.numerator / majority.denominator, majority.comparison is :more_than)
}

// How far a meeting got.
data Reach {
  accepted: Set<Verb> = Set(),
  reasons: Set<Refusal> = Set(),
  amended_levels: Set<Int> = Set(),
  resumed_depths: Set<Int> = Set(),
}

// Expects the library to show a question as the model has it at this level of a stack.
fn expect_shown(question: Question?, items: [Item], level: Int) {
  item = items[level]
  expect question?.id == item.id and question?.mover == item.moved.member
  expect question?.wording == item.wording and question?.revision == item.revision
  expect (question?.purpose == :motion(:special)) == (item.moved.verb is :move_special)
  expect (question?.purpose == :postponement(items[0].id))
    == (item.moved.verb is :move_postponement)
}

fn expect_listed(assembly: Assembly, postponed: [Postponed]) {
  expect assembly.postponed_count() == postponed.size
  for position, kept in postponed {
    shown = assembly.postponed_at(position) else panic("the count is the list's size")
    expect shown.cause == kept.cause and shown.questions.size == kept.items.size
    for level, question in shown.questions { expect_shown(question, kept.items, level) }
  }
}

fn run_meeting(bylaws: Bylaws, roll_size: Int, seed: u64, length: Int) -> Reach {
  var rng = random.new(seed), reach = Reach {}
  var assembly = Assembly(bylaws, List.filled_by(roll_size, index => index + 1))
  var model = Model { bylaws, roll_size, quorum: bylaws.quorum }
  var endings = List<Report>()
  for _ in 0..length {
    // A report that has ended something ends nothing else, whenever it comes again.
    if not endings.is_empty() {
      repeat = pick(edit rng, endings.last_items(4))
      expect deliver(edit assembly, repeat, model) fails _
    }

    report = random_report(edit rng, model)
    var is_accepted = true, is_in_order = true
    deliver(edit assembly, report, model) catch reason {
      is_accepted = false
      expect model.bears_out(report, reason)
      reach.reasons.add(reason)
    }

    model.apply(report) catch _ { is_in_order = false }
    expect (report, is_accepted) == (report, is_in_order)
    expect assembly.next() == model.next() and assembly.speakers() == model.speakers()
    expect assembly.present_count() == model.present.size and assembly.depth() == model.items.size
    expect assembly.quorum() == model.quorum and assembly.ballots_needed() == model.ballots_needed()
    if assembly.question_at(0) is some(motion) { expect not motion.wording.is_blank() }
    for level, item in model.items {
      expect_shown(assembly.question_at(level), model.items, level)
      if item.revision > 0 { reach.amended_levels.add(level) }
    }

    for member in 0..=roll_size {
      expect assembly.is_standing_aside(member) == model.stands_aside(member)
    }

    expect_listed(assembly, model.postponed)
    if is_accepted { reach.accepted.add(report.verb) }
    if is_accepted and report.verb is :resume { reach.resumed_depths.add(assembly.depth()) }
    if is_accepted and report.verb is :end_speech | :close | :cancel | :drop | :withdraw {
      endings.push(report)
    }
  }

  reach
}

test "the library agrees with the model" (seed: u64) { _ = run_meeting(usual, 5, seed, 1000) }

test "the library agrees with the model under other bylaws" (bylaws_seed: u64, seed: u64) {
  var rng = random.new(bylaws_seed)
  roll_size = 1 + rng.below(6)
  var bylaws = random_bylaws(edit rng, roll_size)
  while is_special_too_easy(bylaws) {
    expect Assembly(bylaws, List.filled_by(roll_size, index => index + 1)) fails :special_majority
    bylaws = random_bylaws(edit rng, roll_size)
  }

  _ = run_meeting(bylaws, roll_size, seed, 1000)
}

test "a long random meeting reaches every kind of report, most refusals, and amends an amendment" {
  reach = run_meeting(usual, 5, 1, 20_000)
  expect Verb.all.filter(verb => not reach.accepted.has(verb)) == [:move_stray, :cast_stray]
  expect reach.amended_levels.has(1)
  expect reach.resumed_depths == Set.of([1, 2, 3])

  // These bylaws have a second call, and the reports are all UTF-8 and name passages by offsets.
  unreached = Refusal.all.filter(reason => not reach.reasons.has(reason))
  expect unreached == [:no_second_call, :not_utf8, :ambiguous_passage]
}

test "a long random meeting adopts amendments at every depth that its bylaws allow" {
  depth = each(0..=4)
  bylaws = Bylaws { ..usual, seconds_needed: 0, max_amendment_depth: depth }
  expect run_meeting(bylaws, 5, 1, 20_000).amended_levels.size == depth
}

// The member may send any kind of report, and so may the chair, who's just slow to give the floor.
test "a member with no support takes the turn from the next speaker at most twice" (seed: u64) {
  var rng = random.new(seed)
  bylaws = Bylaws { ..usual, seconds_needed: 1 + rng.below(2) }
  var assembly = Assembly(bylaws, [1, 2, 3, 4, 5])
  for member in 1..=5 { assembly.arrive(member) }
  var debated = assembly.move(1, "Comprar dos")
  for member in [2, 5] { assembly.second(member, debated) }
  if rng.below(2) == 0 {
    debated = assembly.amend(1, assembly.find_passage(debated, "dos"), "tres")
    for member in [2, 5] { assembly.second(member, debated) }
  }

  assembly.raise_hand(3, debated)
  loner = pick(edit rng, [1, 2, 4])

  // This test looks only at the harm, so it mustn't rest on the model's own count of unseconded
  // questions. The model stays empty, and is only here because `random_report` and `deliver` take
  // one. So each report gets its question from the library. `deliver` consults the model only when
  // the floor is given or a vote is closed, and neither happens here.
  empty_model = Model { bylaws, roll_size: 5, quorum: bylaws.quorum }
  var interruptions = 0
  for _ in 0..500 {
    drawn = random_report(edit rng, empty_model)
    if drawn.verb is :give_floor { continue }
    passage = Passage { ..drawn.passage, question: assembly.pending()?.id else 0 }
    was_due = assembly.next() == :give_floor(3)
    deliver(edit assembly, Report { ..drawn, member: loner, passage }, empty_model) catch _ {}
    if was_due and assembly.next() != :give_floor(3) { interruptions += 1 }
  }

  expect interruptions <= 2
  if assembly.next() is :await_seconds(_) { assembly.drop_question(assembly.pending()?.id else 0) }
  expect assembly.next() == :give_floor(3)
}
