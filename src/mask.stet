// Masks one direction of a session. Each rule reads the original bytes and marks what it hides, so
// no rule can uncover what another has hidden, or keep another from matching.
import ./matcher { Matcher, Pattern }

// Each hidden byte becomes one of these, so the copy keeps the original's offsets.
pub const mask_byte: u8 = '*'

// These hide what follows `open`, up to the end of the next `close`. They don't nest.
pub data Markers { open: Pattern, close: Pattern }

pub data Rules { secrets: List<Pattern> = [], markers: List<Markers> = [] }

// Follows one pair of markers. `close` reads only the private text.
type Enclosure { open: Matcher, close: Matcher, is_inside: Bool = false }

pub type Masker {
  secrets: List<Matcher>,
  enclosures: List<Enclosure>,
  // The last bytes of the stream, as masked so far, from the first that might begin a secret.
  held: List<u8> = [],
}

pub fn Masker.new(rules: Rules) -> Masker {
  Masker {
    secrets: rules.secrets.map(secret => Matcher(secret)),
    enclosures: rules.markers.map(markers => Enclosure(markers)),
  }
}

// Takes the stream's next bytes, and returns the masked text that no later byte can change.
pub fn Masker.feed(edit self, chunk: [u8]) -> List<u8> {
  var text = @held + chunk, held_size: Size = 0
  for edit secret in @secrets {
    mask_secret(edit secret, chunk, edit text)
    held_size = max(held_size, secret.matched)
  }

  for edit enclosure in @enclosures { mask_private(edit enclosure, chunk, edit text) }
  @held = text.split_off(text.size - held_size)
  text
}

// `text` is the masked copy of the held bytes and then of `chunk`.
fn mask_secret(edit secret: Matcher, chunk: [u8], edit text: [u8]) {
  held_size = text.size - chunk.size
  var at: Size = 0, masked_to = 0
  while secret.read_to_match(chunk[at..]) is some(size) {
    at += size
    end = held_size + at

    // Going back over the last match would be slow for a secret that overlaps itself.
    mask_range(edit text, max(end - secret.pattern.size, masked_to), end)
    masked_to = end
  }
}

// `text` is as for `mask_secret`.
fn mask_private(edit enclosure: Enclosure, chunk: [u8], edit text: [u8]) {
  held_size = text.size - chunk.size
  var at: Size = 0
  while at < chunk.size {
    was_inside = enclosure.is_inside
    size = enclosure.read_to_marker(chunk[at..])
    if was_inside { mask_range(edit text, held_size + at, held_size + at + size) }
    at += size
  }
}

fn Enclosure.new(markers: Markers) -> Enclosure {
  Enclosure { open: Matcher(markers.open), close: Matcher(markers.close) }
}

// Reads up to the end of the marker that's due next, or all of `bytes`. Returns how many it read.
fn Enclosure.read_to_marker(edit self, bytes: [u8]) -> Size {
  if not @is_inside {
    size = @open.read_to_match(bytes) else return bytes.size
    @is_inside = true
    @close.restart()
    return size
  }

  end = @close.read_to_match(bytes)
  size = end else bytes.size
  @is_inside = end is none

  // An opening marker may begin inside private text, as "\nPIN " does in a closing "\n". But if the
  // two markers are the same, that would take part of a closing one for an opening one.
  if @open.pattern == @close.pattern { @open.restart() } else { @open.read_all(bytes[..size]) }
  size
}

fn mask_range(edit text: [u8], start: Int, end: Int) {
  for at in start..end { text[at] = mask_byte }
}
