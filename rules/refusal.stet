// Why the library turned down a report. To show these in Spanish, a server switches on the case.
pub table Refusal | description: Str {
  not_a_member    | "that person isn't on the roll"
  no_second_call  | "the bylaws have no second call"
}

// Returns the reason in English. The text is static, and has no zero byte after it.
export fn Refusal.message(self) -> Str { @description }
