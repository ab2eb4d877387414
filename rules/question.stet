// What the assembly is asked to decide.

import unicode
import ./attendance { Member }
import ./refusal { Refusal }

// Questions are numbered from 1, and no number is used twice.
pub type QuestionId = Int

// Which of the bylaws' majorities a motion needs.
pub type Matter = ordinary | special

pub type Purpose = | motion(Matter)

pub data Question { id: QuestionId, mover: Member, purpose: Purpose, wording: Text }

// Words come in as bytes, because a Str that isn't UTF-8 would abort the server.
pub fn read_words(bytes: [u8]) -> Str fails Refusal { bytes.utf8() else fail :not_utf8 }

pub fn is_blank(words: Str) -> Bool { unicode.trim(words).is_empty() }
