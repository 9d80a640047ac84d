// Masks one direction of a session. Each rule reads the original bytes and marks what it hides, so
// no rule can uncover what another has hidden, or keep another from matching.
import ./matcher { Matcher, Pattern }

// Each hidden byte becomes one of these, so the copy keeps the original's offsets.
pub const mask_byte: u8 = '*'

pub data Rules { secrets: List<Pattern> = [] }

pub type Masker {
  secrets: List<Matcher>,
  // The last bytes of the stream, as masked so far, from the first that might begin a secret.
  held: List<u8> = [],
}

pub fn Masker.new(rules: Rules) -> Masker {
  Masker { secrets: rules.secrets.map(secret => Matcher(secret)) }
}

// Takes the stream's next bytes, and returns the masked text that no later byte can change.
pub fn Masker.feed(edit self, chunk: [u8]) -> List<u8> {
  var text = @held + chunk, held_size: Size = 0
  for edit secret in @secrets {
    mask_secret(edit secret, chunk, edit text)
    held_size = max(held_size, secret.matched)
  }

  @held = text.split_off(text.size - held_size)
  text
}

// `text` is the masked copy of the held bytes and then of `chunk`.
fn mask_secret(edit secret: Matcher, chunk: [u8], edit text: [u8]) {
  held_size = text.size - chunk.size
  var at: Size = 0, masked_to = 0
  while secret.read_to_match(chunk[at..]) is some(size) {
    at += size
    end = held_size + at

    // Going back over the last match would be slow for a secret that overlaps itself.
    mask_range(edit text, max(end - secret.pattern.size, masked_to), end)
    masked_to = end
  }
}

fn mask_range(edit text: [u8], start: Int, end: Int) {
  for at in start..end { text[at] = mask_byte }
}
