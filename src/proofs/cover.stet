part of cover

spec fn follow_prompts(matchers: [Matcher], history: History) -> Bool {
  matchers.size == history.prompts.size and every i in 0..matchers.size {
    matchers[i].pattern == history.prompts[i] and matchers[i].stream == history.text
  }
}

spec fn is_marked(marks: [Bool], at: Int) -> Bool { 0 <= at < marks.size and marks[at] }

// More bytes don't change the earlier ones, though a prompt may be heard just before the first.
proof fn prompted_is_kept(history: History, chunk: [u8], cues: Cues, at: Int) {
  spec later = history.followed_by(chunk, cues)

  require history.cues.size == history.text.size and 0 <= at <= history.text.size

  claim later.is_prompted(at) == (history.is_prompted(at) or later.has_just_heard_prompt(at))
}
