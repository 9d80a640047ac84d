part of cover

spec fn follow_prompts(matchers: [Matcher], history: History) -> Bool {
  matchers.size == history.prompts.size and every i in 0..matchers.size {
    matchers[i].pattern == history.prompts[i] and matchers[i].stream == history.text
  }
}

spec fn is_marked(marks: [Bool], at: Int) -> Bool { 0 <= at < marks.size and marks[at] }

// More bytes don't change the earlier ones, though a question may come just before the first.
proof fn prompted_is_kept(history: History, chunk: [u8], cues: Cues, at: Int) {
  spec later = history.followed_by(chunk, cues)

  require history.cues.size == history.text.size and 0 <= at <= history.text.size

  claim later.is_prompted(at) == (history.is_prompted(at) or later.is_asked(at))

  prove every start in 0..at + 1 {
    later.has_prompt_before(start) == history.has_prompt_before(start)
  }

  prove every start in 0..at {
    later.is_prompted_since(start, at) == history.is_prompted_since(start, at)
  }

  prove later.is_prompted_since(at, at) == (history.is_prompted_since(at, at) or later.is_asked(at))
}

proof fn one_byte_later(history: History, at: Int) {
  require at >= 0
  claim history.is_prompted(at + 1)
    == (history.is_asked(at + 1)
      or history.has_prompt_before(at + 1)
      or (history.is_prompted(at) and not history.is_line_end(at)))

  prove every start in 0..at + 1 {
    history.is_prompted_since(start, at + 1)
      == (history.is_prompted_since(start, at) and not history.is_line_end(at))
  }

  prove history.is_prompted_since(at + 1, at + 1)
    == (history.is_asked(at + 1) or history.has_prompt_before(at + 1))
}
