// Covers the bytes of one direction that are private because of when they were relayed: after a
// prompt, or while a caller is hiding. It decides each byte as it's relayed and holds none back, so
// nothing that happens later can change it.
import ./mask { mask_byte }
import ./matcher { Matcher, Pattern }

// How the session stands at the moment that a chunk is relayed. A question is a chunk from the
// other caller in which a prompt ended.
pub data Cues { is_hiding: Bool, questions: Int }

// A copy of a chunk, with a mask for each byte that's covered.
pub data Covered { text: List<u8>, has_prompt: Bool }

pub type Cover {
  prompts: List<Matcher>,
  is_prompted: Bool = false,  // whether a prompt from either caller hides the rest of this line
  is_after_cr: Bool = false,  // if so, an LF wouldn't end a line
  questions: Int = 0,         // as of the last chunk
}

pub fn Cover.new(prompts: [Pattern]) -> Cover {
  Cover { prompts: prompts.map(prompt => Matcher(prompt)) }
}

// Takes the stream's next bytes. If they have a prompt, the other direction's cues have to count it
// before the other caller can see it.
pub fn Cover.feed(edit self, chunk: [u8], cues: Cues) -> Covered {
  if cues.questions != @questions { @is_prompted = true }
  @questions = cues.questions

  var ends_prompt = List<Bool>()
  for edit prompt in @prompts { mark_ends(edit prompt, chunk, edit ends_prompt) }
  has_prompt = not ends_prompt.is_empty()

  var text = if cues.is_hiding { List.filled(chunk.size, mask_byte) } else { copy chunk }

  // Most chunks have no prompt, and needn't be read a byte at a time.
  if @is_prompted or has_prompt {
    @is_prompted = mask_lines(chunk, ends_prompt, @is_prompted, @is_after_cr, edit text)
  }

  if chunk.last() is some(last) { @is_after_cr = last == '\r' }
  Covered { text, has_prompt }
}

// Marks the last byte of each appearance of the prompt. The list only reaches to its last mark.
fn mark_ends(edit prompt: Matcher, chunk: [u8], edit ends_prompt: List<Bool>) {
  var at: Size = 0
  while prompt.read_to_match(chunk[at..]) is some(size) {
    at += size
    ends_prompt.grow_to(at, false)
    ends_prompt[at - 1] = true
  }
}

// Masks from each prompt to the next line end. Returns whether one is still open after the chunk.
fn mask_lines(
  chunk: [u8],
  ends_prompt: [Bool],
  was_prompted: Bool,
  was_after_cr: Bool,
  edit text: [u8],
) -> Bool {
  var is_prompted = was_prompted, is_after_cr = was_after_cr
  for at, byte in chunk {
    match byte {
      '\r' => is_prompted = false
      '\n' => if not is_after_cr { is_prompted = false }
      else => if is_prompted { text[at] = mask_byte }
    }

    is_after_cr = byte == '\r'
    if at < ends_prompt.size and ends_prompt[at] { is_prompted = true }
  }

  is_prompted
}
