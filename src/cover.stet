// Covers the bytes of one direction that are private because of when they were relayed: after a
// prompt, or while a caller is hiding. It decides each byte as it's relayed and holds none back, so
// nothing that happens later can change it.
part covered_text, proofs/cover

import ./mask { mask_byte }
import ./matcher { Matcher, Pattern, has_match_before }

// How the session stands at the moment that a chunk is relayed. `prompts_heard` counts the other
// caller's chunks in which a prompt ended.
pub data Cues { is_hiding: Bool, prompts_heard: Int }

// A copy of a chunk, with a mask for each byte that's covered.
pub data Covered { text: List<u8>, has_prompt: Bool }

pub type Cover {
  prompts: List<Matcher>,
  is_prompted: Bool = false,  // whether a prompt from either caller hides the rest of this line
  is_after_cr: Bool = false,  // if so, an LF wouldn't end a line
  prompts_heard: Int = 0,     // as of the last chunk
  pub readonly history: ProofOnly<History>,
}
  claim follow_prompts(@prompts, @history) and @history.cues.size == @history.text.size
  claim @is_prompted == @history.is_prompted(@history.text.size)
  claim @is_after_cr == @history.is_after_cr(@history.text.size)
  claim @prompts_heard == @history.prompts_heard_before(@history.text.size)

pub fn Cover.new(prompts: [Pattern]) -> Cover {
  claim result.history.prompts == prompts and result.history.text == []

  Cover {
    prompts: prompts.map(prompt => Matcher(prompt)),
    history: proof_only(History { prompts, text: [], cues: [] }),
  }
}

// Takes the stream's next bytes. If they have a prompt, the other direction's cues have to count it
// before the other caller can see it.
pub fn Cover.feed(edit self, chunk: [u8], cues: Cues) -> Covered {
  spec base = (old self).history.text.size
  claim @history == (old self).history.followed_by(chunk, cues)
  claim result.text.size == chunk.size and every at in 0..chunk.size {
    result.text[at] == if @history.is_covered(base + at) { '*' } else { chunk[at] }
  }

  claim result.has_prompt == any at in 0..chunk.size { @history.has_prompt_before(base + at + 1) }

  // Nothing that's relayed while a caller is hiding gets through.
  claim if cues.is_hiding {
    every byte in result.text { byte == '*' }
  }

  last = chunk.last() else return Covered { text: [], has_prompt: false }
  spec whole = @history.followed_by(chunk, cues)
  proof prompted_is_kept(@history, chunk, cues, base)

  var ends_prompt = List<Bool>()
  for edit prompt in @prompts { mark_ends(edit prompt, chunk, edit ends_prompt) }

  var text = if cues.is_hiding { List.filled(chunk.size, mask_byte) } else { copy chunk }
  was_prompted = @is_prompted or cues.prompts_heard != @prompts_heard
  @is_prompted =
    mask_lines(chunk, ends_prompt, was_prompted, @is_after_cr, edit text, proof_only(whole))
  @is_after_cr = last == '\r'
  @prompts_heard = cues.prompts_heard
  @history = proof_only(whole)
  Covered { text, has_prompt: not ends_prompt.is_empty() }
}

// Marks the last byte of each appearance of the prompt. The list only reaches to its last mark.
fn mark_ends(edit prompt: Matcher, chunk: [u8], edit ends_prompt: List<Bool>) {
  spec base = (old prompt).stream.size
  proved require ends_prompt.size <= chunk.size and ends_prompt.last() != false
  claim ends_prompt.size <= chunk.size and ends_prompt.last() != false
  claim prompt.pattern == old prompt.pattern and prompt.stream == old prompt.stream + chunk
  claim every i in 0..chunk.size {
    is_marked(ends_prompt, i)
      == (is_marked(old ends_prompt, i)
        or has_match_before(prompt.stream, base + i + 1, prompt.pattern))
  }

  var at: Size = 0
  loop {
    size = prompt.read_to_match(chunk[at..]) else return
    at += size
    ends_prompt.grow_to(at, false)
    ends_prompt[at - 1] = true
  }
}

// Masks from each prompt to the next line end. Returns whether one is still open after the chunk,
// which is the end of the history.
fn mask_lines(
  chunk: [u8],
  ends_prompt: [Bool],
  was_prompted: Bool,
  was_after_cr: Bool,
  edit text: [u8],
  history: ProofOnly<History>,
) -> Bool {
  spec base = history.text.size - chunk.size
  proved require base >= 0 and history.text[base..] == chunk and text.size == chunk.size
  proved require was_prompted == history.is_prompted(base)
  proved require was_after_cr == history.is_after_cr(base)
  proved require every end in base + 1..history.text.size + 1 {
    is_marked(ends_prompt, end - base - 1) == history.has_prompt_before(end)
      and not history.has_just_heard_prompt(end)
  }

  claim result == history.is_prompted(history.text.size)
  claim every i in 0..chunk.size {
    text[i]
      == if history.is_prompted(base + i) and chunk[i] != '\r' and chunk[i] != '\n' {
        '*'
      } else {
        (old text)[i]
      }
  }

  // Most chunks have no prompt, and needn't be read a byte at a time.
  if not was_prompted and ends_prompt.is_empty() { return false }

  var is_prompted = was_prompted, is_after_cr = was_after_cr
  for at, byte in chunk {
    // These two are all that has to be remembered of the history.
    invariant is_prompted == history.is_prompted(base + at)
    invariant is_after_cr == history.is_after_cr(base + at)

    match byte {
      '\r' => is_prompted = false
      '\n' => if not is_after_cr { is_prompted = false }
      else => if is_prompted { text[at] = mask_byte }
    }

    is_after_cr = byte == '\r'
    if at < ends_prompt.size and ends_prompt[at] { is_prompted = true }
  }

  is_prompted
}
