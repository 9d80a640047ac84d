// Masks one direction of a session. Each rule reads the original bytes and marks what it hides, so
// no rule can uncover what another has hidden, or keep another from matching. The marks go on a
// copy of the stream, in which other bytes may already be covered.
part masked_text, proofs/mask

import ./matcher { Matcher, Pattern, has_match_before, has_prefix_before, is_last_match }
import ./rules { Markers, Rules }

// Each hidden byte becomes one of these, so the copy keeps the original's offsets.
pub const mask_byte: u8 = '*'

// Follows one pair of markers. `close` reads only the private text.
type Enclosure {
  open: Matcher,
  close: Matcher,
  // `close` contains `open`, so an opening marker in private text can't count.
  takes_turns: Bool,
  is_inside: Bool = false,
  // In private text, how many bytes have followed the last opening marker.
  since_open: Size = 0,
  stream: ProofOnly<List<u8>> = proof_only([]),
}
  claim @takes_turns == @close.pattern.contains(@open.pattern)
  claim if @takes_turns { follows_turns(self) } else { follows_every_opening(self) }

pub type Masker {
  secrets: List<Matcher>,
  enclosures: List<Enclosure>,
  // The last bytes of the stream, as masked so far, from the first that might begin a secret.
  held: List<u8> = [],
  pub readonly rules: ProofOnly<Rules>,
  pub readonly stream: ProofOnly<List<u8>> = proof_only([]),
  pub readonly covered: ProofOnly<List<u8>> = proof_only([]),
}
  claim follow_secrets(@secrets, @rules, @stream) and follow_markers(@enclosures, @rules, @stream)
  claim @held.size <= @stream.size
  claim is_masked_from(@rules, @stream, @covered, @released_size(), @held)
  claim is_release_point(@rules, @stream, @released_size())

pub spec fn Masker.released_size(self) -> Int { @stream.size - @held.size }

pub fn Masker.new(rules: Rules) -> Masker {
  claim result.rules == rules and result.stream == [] and result.covered == []

  Masker {
    rules: proof_only(rules),
    secrets: rules.secrets.map(secret => Matcher(secret)),
    enclosures: rules.markers.map(markers => Enclosure(markers)),
  }
}

// Takes the stream's next bytes, and returns the masked text that no later byte can change.
// `covered` is the copy of those bytes to mask, so what's covered in it stays so, however long it's
// held.
pub fn Masker.feed(edit self, chunk: [u8], take covered: List<u8>) -> List<u8> {
  proved require covered.size == chunk.size
  claim @rules == old @rules and @stream == old @stream + chunk
  claim @covered == old @covered + covered

  // It returns the next part of the masked text, up to the first byte that might begin a secret.
  claim is_masked_from(@rules, @stream, @covered, (old self).released_size(), result)
  claim @released_size() == (old self).released_size() + result.size
  claim is_release_point(@rules, @stream, @released_size())

  spec all_covered = @covered + covered
  var text = if @held.is_empty() { covered } else { @held + covered }, held_size: Size = 0
  spec rules = @rules
  spec before = @stream
  spec whole = @stream + chunk
  spec base = @released_size()
  spec unmasked = text
  proof still_hidden(rules, before, @covered, chunk, base, @held)

  for index, edit secret in @secrets {
    // `held_size` is the longest unfinished match of the secrets so far.
    invariant every i in 0..index { @secrets[i].matched <= held_size }
    invariant held_size == 0 or any i in 0..index { @secrets[i].matched == held_size }
    invariant every at in 0..text.size {
      text[at]
        == if is_in_secrets(rules.secrets, index, whole, base + at) { '*' } else { unmasked[at] }
    }

    mask_secret(edit secret, chunk, edit text)
    held_size = max(held_size, secret.matched)
  }

  spec without_secrets = text
  for index, edit enclosure in @enclosures {
    invariant every at in 0..text.size {
      text[at]
        == if base + at >= before.size and is_enclosed(rules.markers, index, whole, base + at) {
          '*'
        } else {
          without_secrets[at]
        }
    }

    mask_private(edit enclosure, chunk, edit text)
  }

  // All of the text is masked now.
  prove is_masked_from(rules, whole, all_covered, base, text)

  // Only the longest unfinished secret has to be held.
  proof longest_match_is_held(@secrets, rules, whole, held_size)
  @stream = proof_only(whole)
  @covered = proof_only(all_covered)
  @held = text.split_off(text.size - held_size)
  text
}

// Masks a text that's complete, so an ending that only begins a secret is shown. `covered` is as
// for `feed`.
pub fn mask_whole(rules: Rules, text: [u8], take covered: List<u8>) -> List<u8> {
  proved require covered.size == text.size
  claim result.size == text.size and is_masked_from(rules, text, covered, 0, result)

  // A pattern costs its size to set up, and one that's longer than the text can't be in it.
  var shown = covered
  for secret in rules.secrets {
    if secret.size > text.size { continue }
    var matcher = Matcher(secret)
    mask_secret(edit matcher, text, edit shown)
  }

  for markers in rules.markers {
    proof needs_room_to_open(markers, text)
    if markers.open.size > text.size { continue }
    var enclosure = Enclosure(markers)
    mask_private(edit enclosure, text, edit shown)
  }

  shown
}

// `text` is the masked copy of the held bytes and then of `chunk`.
fn mask_secret(edit secret: Matcher, chunk: [u8], edit text: [u8]) {
  spec base = (old secret).stream.size + chunk.size - text.size
  proved require base >= 0 and chunk.size <= text.size
  proved require every i in 0..text.size {
    if is_in_secret(secret.pattern, secret.stream, base + i) { text[i] == '*' }
  }

  claim secret.pattern == old secret.pattern and secret.stream == old secret.stream + chunk
  claim every i in 0..text.size {
    text[i]
      == if is_in_secret(secret.pattern, secret.stream, base + i) { '*' } else { (old text)[i] }
  }

  held_size = text.size - chunk.size
  var at: Size = 0, masked_to = 0
  loop {
    invariant secret.stream == old secret.stream + chunk[..at]
    invariant 0 <= masked_to <= held_size + at
    invariant every i in max(masked_to - secret.pattern.size, 0)..masked_to { text[i] == '*' }
    invariant every i in 0..text.size {
      text[i]
        == if is_in_secret(secret.pattern, secret.stream, base + i) { '*' } else { (old text)[i] }
    }

    size = secret.read_to_match(chunk[at..]) else return
    at += size
    end = held_size + at

    // Going back over the last match would be slow for a secret that overlaps itself.
    mask_range(edit text, max(end - secret.pattern.size, masked_to), end)
    masked_to = end
  }
}

// `text` is as for `mask_secret`.
fn mask_private(edit enclosure: Enclosure, chunk: [u8], edit text: [u8]) {
  spec base = (old enclosure).stream.size + chunk.size - text.size
  spec start = (old enclosure).stream.size
  spec markers = (old enclosure).markers()
  proved require base >= 0 and chunk.size <= text.size
  claim enclosure.has_markers(markers) and enclosure.stream == old enclosure.stream + chunk
  claim every i in 0..text.size {
    text[i]
      == if base + i >= start and is_private(markers, enclosure.stream, base + i) {
        '*'
      } else {
        (old text)[i]
      }
  }

  held_size = text.size - chunk.size
  var at: Size = 0
  while at < chunk.size {
    invariant enclosure.stream == old enclosure.stream + chunk[..at]
    invariant every i in 0..text.size {
      text[i]
        == if held_size <= i < held_size + at and is_private(markers, enclosure.stream, base + i) {
          '*'
        } else {
          (old text)[i]
        }
    }

    spec before = enclosure.stream
    was_inside = enclosure.is_inside
    rest = chunk[at..]
    size = if was_inside { enclosure.read_to_close(rest) } else { enclosure.read_to_open(rest) }
    proof private_is_kept(markers, before, chunk[at..at + size])
    if was_inside { mask_range(edit text, held_size + at, held_size + at + size) }
    at += size
  }
}

fn Enclosure.new(markers: Markers) -> Enclosure {
  Enclosure {
    open: Matcher(markers.open),
    close: Matcher(markers.close),
    takes_turns: markers.close.contains(markers.open),
  }
}

// Reads up to the end of the next opening marker, or all of `bytes`. Returns how many it read.
fn Enclosure.read_to_open(edit self, bytes: [u8]) -> Size {
  proved require not @is_inside
  claim @has_markers((old self).markers())
  claim result <= bytes.size and @stream == old @stream + bytes[..result]
  claim every at in old @stream.size..@stream.size { not is_private(@markers(), @stream, at) }

  end = @open.read_to_match(bytes)
  size = end else bytes.size
  if @takes_turns {
    proof next_marker(@markers(), @stream, old @open.stream, bytes[..size], end is not none)
  }

  @stream = proof_only(@stream + bytes[..size])
  @is_inside = end is not none
  @since_open = 0
  @close.restart()
  size
}

// The same for the next closing marker, after which the text may still be private.
fn Enclosure.read_to_close(edit self, bytes: [u8]) -> Size {
  proved require @is_inside
  claim @has_markers((old self).markers())
  claim result <= bytes.size and @stream == old @stream + bytes[..result]
  claim every at in old @stream.size..@stream.size { is_private(@markers(), @stream, at) }

  spec due = @close.stream
  spec start = @stream.size - @since_open
  end = @close.read_to_match(bytes)
  size = end else bytes.size
  if @takes_turns {
    proof next_marker(@markers(), @stream, due, bytes[..size], end is not none)
  } else {
    proof stays_open(@markers(), @stream, due, bytes[..size], start, end is not none)
  }

  @stream = proof_only(@stream + bytes[..size])

  // An opening marker may begin inside private text, as "\nPIN " does in a closing "\n". But if the
  // two markers are the same, that would take part of a closing one for an opening one.
  if @takes_turns and @open.pattern == @close.pattern {
    @open.restart()
  } else if @open.read_all(bytes[..size]) is some(open_end) {
    @since_open = size - open_end
  } else {
    @since_open += size
  }

  // A closing marker has to lie wholly after the last opening one, or that one is still open.
  is_closed = end is not none and (@takes_turns or @since_open >= @close.pattern.size)
  @is_inside = not is_closed

  // So the earlier opening markers needn't be remembered.
  proof last_opening_decides(@markers(), @stream, @stream.size - @since_open)
  size
}

fn mask_range(edit text: [u8], start: Int, end: Int) {
  claim every at in 0..text.size {
    text[at] == if start <= at < end { '*' } else { (old text)[at] }
  }

  for at in start..end { text[at] = mask_byte }
}
