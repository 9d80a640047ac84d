// What covering means, for the claims on Cover. These definitions look at a whole text, and know
// nothing of how it was split.
part of cover

// One direction so far: its bytes, and the cues that each was relayed under.
pub spec data History { prompts: List<Pattern>, text: List<u8>, cues: List<Cues> }

pub spec fn History.followed_by(self, chunk: [u8], cues: Cues) -> History {
  History { prompts: @prompts, text: @text + chunk, cues: @cues + List.filled(chunk.size, cues) }
}

spec fn History.is_after_cr(self, at: Int) -> Bool {
  0 < at <= @text.size and @text[at - 1] == '\r'
}

spec fn History.is_line_end(self, at: Int) -> Bool {
  0 <= at < @text.size and (@text[at] == '\r' or (@text[at] == '\n' and not @is_after_cr(at)))
}

// How many prompts had been heard when the byte before `at` was relayed.
spec fn History.prompts_heard_before(self, at: Int) -> Int {
  if 0 < at <= @cues.size { @cues[at - 1].prompts_heard } else { 0 }
}

// A prompt from the other caller was relayed between the byte at `at` and the one before it.
spec fn History.has_just_heard_prompt(self, at: Int) -> Bool {
  0 <= at < @cues.size and @cues[at].prompts_heard != @prompts_heard_before(at)
}

pub spec fn History.has_prompt_before(self, end: Int) -> Bool {
  any i in 0..@prompts.size { has_match_before(@text, end, @prompts[i]) }
}

// A prompt from either caller ended just before `start`, and no line has ended from there to `at`.
spec fn History.is_prompted_since(self, start: Int, at: Int) -> Bool {
  (@has_just_heard_prompt(start) or @has_prompt_before(start))
    and every i in start..at { not @is_line_end(i) }
}

spec fn History.is_prompted(self, at: Int) -> Bool {
  any start in 0..at + 1 { @is_prompted_since(start, at) }
}

// A switch covers every byte, and a prompt all but CR and LF.
pub spec fn History.is_covered(self, at: Int) -> Bool {
  0 <= at < min(@text.size, @cues.size)
    and (@cues[at].is_hiding or (@is_prompted(at) and @text[at] != '\r' and @text[at] != '\n'))
}

// No later byte, prompt or switch changes whether a byte is covered. So that can't depend on where
// the stream was split.
pub proof fn covering_is_final(history: History, chunk: [u8], cues: Cues, at: Int) {
  require history.cues.size == history.text.size and 0 <= at < history.text.size
  claim history.followed_by(chunk, cues).is_covered(at) == history.is_covered(at)
}

// Once a prompt has been heard, every byte is covered until a CR or an LF, whatever came before
// it and whatever the switches do.
pub proof fn no_answer_is_shown(history: History, start: Int, at: Int) {
  require 0 <= start <= at < history.text.size and history.cues.size == history.text.size
  require history.cues[start].prompts_heard
    > if start == 0 { 0 } else { history.cues[start - 1].prompts_heard }
  require not history.text[start..at + 1].has('\r') and not history.text[start..at + 1].has('\n')
  claim history.is_covered(at)
}
