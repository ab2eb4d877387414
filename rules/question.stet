// What the assembly is asked to decide.

import unicode
import ./attendance { Member }
import ./refusal { Refusal }

// Questions are numbered from 1, and no number is used twice.
pub type QuestionId = Int

// Which of the bylaws' majorities a motion needs.
pub type Matter = ordinary | special

// A matter comes in as a number, because a Matter that's out of range would abort the server.
pub fn read_matter(number: Int) -> Matter fails Refusal {
  Matter.all.get(number) else fail :no_such_matter
}

// Bytes `start` up to `end` of one revision of a question's wording. If they're equal, it's a place
// to insert words.
pub data Passage { question: QuestionId, revision: Int, start: Int, end: Int }

pub type Purpose =
  | motion(Matter)
  // To replace this passage with the amendment's own wording, which may be empty.
  | amendment(Passage)
  // To close debate on this question, and go to its vote. A closure has no wording.
  | closure(QuestionId)
  // To postpone this motion with its amendments. A postponement has no wording.
  | postponement(QuestionId)

// The claims' term for a question that isn't procedural. It's kept apart from `is_procedural`,
// which the code uses, so that one slip can't change both.
pub spec fn Purpose.is_motion_or_amendment(self) -> Bool { self is :motion(_) | :amendment(_) }

// Returns whether a question is about how to proceed, and so is voted on without being debated.
pub fn Purpose.is_procedural(self) -> Bool {
  claim result == not @is_motion_or_amendment()

  match self {
    :motion(_) | :amendment(_) => false
    :closure(_) | :postponement(_) => true
  }
}

pub data Question {
  id: QuestionId,
  mover: Member,
  purpose: Purpose,
  wording: Text,
  // How many amendments to it have been adopted.
  revision: Int = 0,
}

// Whether the wording has these bytes in one place and no other.
pub spec fn Question.says_once(self, words: [u8]) -> Bool {
  @wording.bytes.contains(words) and every later in 0..=@wording.size {
    every earlier in 0..later {
      not (appears_at(@wording.bytes, words, earlier) and appears_at(@wording.bytes, words, later))
    }
  }
}

// Returns the one place where the wording has these words.
pub fn Question.find_passage(self, words: Str) -> Passage fails Refusal {
  claim succeeds == @says_once(words.bytes)
  claim if succeeds { @has_passage(result) }
  claim if succeeds { @wording.bytes[result.start..result.end] == words.bytes }

  bytes = @wording.bytes
  start = bytes.find_bytes(words) else fail :no_such_passage

  // A second match may overlap the first.
  if start < bytes.size and bytes[start + 1..].contains(words) { fail :ambiguous_passage }
  Passage { question: @id, revision: @revision, start, end: start + words.size }
}

// Returns whether a passage is of this wording, and splits no character.
pub fn Question.has_passage(self, passage: Passage) -> Bool {
  // **Faithful wording.** Offsets that were chosen in some other text never apply to this one.
  claim if result { passage.question == @id and passage.revision == @revision }
  claim if passage.question == @id and passage.revision == @revision {
    result == (@wording.slice(passage.start, passage.end) is not none)
  }

  passage.question == @id
    and passage.revision == @revision
    and passage.start <= passage.end
    and @wording.is_boundary(passage.start)
    and @wording.is_boundary(passage.end)
}

// Returns the wording with `words` in place of a passage.
pub fn Question.reworded(self, passage: Passage, words: Str) -> Text {
  proved require @has_passage(passage)

  var wording: Text = @wording[..passage.start]
  wording.add(words)
  wording.add(@wording[passage.end..])
  wording
}

// Words come in as bytes, because a Str that isn't UTF-8 would abort the server.
pub fn read_words(bytes: [u8]) -> Str fails Refusal { bytes.utf8() else fail :not_utf8 }

// Whether these bytes are text in which a reader would see something. A proof's text can be any
// size, and the limit is the one that all real text has.
pub spec fn says_something(words: [u8]) -> Bool {
  words.utf8() is some(text) and text.size <= Size.max_items() and any character in text.chars {
    not character.is_space()
      and unicode.category(character) is not :control
      and not unicode.is_default_ignorable(character)
  }
}

pub fn is_blank(words: Str) -> Bool {
  claim result == not says_something(words.bytes)

  words.chars.all(is_invisible)
}

// Pasted text often carries more than whitespace, such as a byte order mark or a soft hyphen.
fn is_invisible(character: Char) -> Bool {
  character.is_space()
    or unicode.category(character) is :control
    or unicode.is_default_ignorable(character)
}
