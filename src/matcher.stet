// Finds one pattern in a stream that arrives in pieces, by the Knuth-Morris-Pratt method. It keeps
// none of the stream, and its time is linear in the stream's size whatever the pattern is.

part proofs/matcher

pub const max_pattern_size = 2048

pub type Pattern = List<u8> where 1 <= it.size <= max_pattern_size

// The `size` bytes of `text` before `end` are the first `size` bytes of `pattern`.
pub spec fn has_prefix_before(text: [u8], end: Int, pattern: [u8], size: Int) -> Bool {
  0 <= size <= pattern.size
    and size <= end <= text.size
    and every at in 0..size { text[end - size + at] == pattern[at] }
}

pub spec fn has_match_before(text: [u8], end: Int, pattern: [u8]) -> Bool {
  has_prefix_before(text, end, pattern, pattern.size)
}

pub spec fn is_last_match(text: [u8], end: Int, pattern: [u8]) -> Bool {
  has_match_before(text, end, pattern)
    and every later in end + 1..text.size + 1 { not has_match_before(text, later, pattern) }
}

// `size` is the largest number under `limit` for which `has_prefix_before` holds.
pub spec fn is_longest(text: [u8], end: Int, pattern: [u8], size: Int, limit: Int) -> Bool {
  size < limit
    and has_prefix_before(text, end, pattern, size)
    and every longer in size + 1..limit { not has_prefix_before(text, end, pattern, longer) }
}

spec fn are_fallbacks(pattern: [u8], fallbacks: [u16]) -> Bool {
  every size in 1..fallbacks.size { is_longest(pattern, size, pattern, fallbacks[size], size) }
}

pub type Matcher {
  pub readonly pattern: Pattern,
  // For each prefix of the pattern, by size, the size of the longest shorter one that it ends with.
  fallbacks: List<u16>,
  // The size of the longest prefix, short of the whole pattern, that the stream ends with.
  pub readonly matched: Size = 0,
  pub readonly stream: ProofOnly<List<u8>> = proof_only([]),
}
  claim @fallbacks.size == @pattern.size + 1 and are_fallbacks(@pattern, @fallbacks)
  claim is_longest(@stream, @stream.size, @pattern, @matched, @pattern.size)

pub fn Matcher.new(pattern: Pattern) -> Matcher {
  claim result.pattern == pattern and result.stream == []

  var fallbacks: List<u16> = [0, 0]
  fallbacks.reserve(pattern.size - 1)
  for size in 1..pattern.size {
    fallbacks.push(u16(extended(pattern, fallbacks, fallbacks[size], pattern[size])))
    proof extends_longest(pattern, size, pattern, fallbacks[size], size, fallbacks[size + 1])
  }

  Matcher { pattern, fallbacks }
}

// How much of the pattern is matched after `byte`, if `matched` bytes were before it.
fn extended(pattern: [u8], fallbacks: [u16], matched: Size, byte: u8) -> Size {
  proved require matched < pattern.size and matched < fallbacks.size
  proved require are_fallbacks(pattern, fallbacks)
  claim is_extension(pattern, matched, byte, result)

  var size = matched
  while pattern[size] != byte {
    // The fallbacks lead through every prefix that the match ends with, longest first.
    invariant has_prefix_before(pattern, matched, pattern, size)

    // So none that's longer than this one can take the byte.
    invariant every longer in size + 1..matched + 1 {
      not can_extend(pattern, matched, byte, longer)
    }

    if size == 0 { return 0 }
    size = fallbacks[size]
  }

  size + 1
}

// Forgets the stream so far.
pub fn Matcher.restart(edit self) {
  claim @pattern == old @pattern and @stream == []

  @matched = 0
  @stream = proof_only([])
}

// Reads `bytes` up to the end of the next match, and returns how many that took. If no match ends
// in them, it reads them all and returns none. A match may overlap the one before it.
pub fn Matcher.read_to_match(edit self, bytes: [u8]) -> Size? {
  claim @pattern == old @pattern
  claim if result is some(size) {
    1 <= size <= bytes.size and has_match_before(@stream, @stream.size, @pattern)
  }

  claim @stream == old @stream + bytes[..result else bytes.size]
  claim every end in old @stream.size + 1..@stream.size + if result is none { 1 } else { 0 } {
    not has_match_before(@stream, end, @pattern)
  }

  var at: Size = 0
  loop {
    if @matched == 0 {
      size = bytes[at..].find_or_end(@pattern[0])
      proof nothing_begins(@stream, bytes[at..at + size], @pattern)
      @stream = proof_only(@stream + bytes[at..at + size])
      at += size
    }

    if at == bytes.size { return none }
    proof past_is_kept(@stream, [bytes[at]], @pattern)
    at += 1
    if @read_byte(bytes[at - 1]) { return at }
  }
}

// Reads all of `bytes`, and returns where in them the last match ends, if any does.
pub fn Matcher.read_all(edit self, bytes: [u8]) -> Size? {
  claim @pattern == old @pattern and @stream == old @stream + bytes
  claim if result is some(end) {
    1 <= end <= bytes.size and is_last_match(@stream, old @stream.size + end, @pattern)
  } else {
    every end in old @stream.size + 1..@stream.size + 1 {
      not has_match_before(@stream, end, @pattern)
    }
  }

  var at: Size = 0
  while at < bytes.size and @read_to_match(bytes[at..]) is some(size) { at += size }
  if at == 0 { none } else { at }
}

// Returns whether a match ends with this byte.
fn Matcher.read_byte(edit self, byte: u8) -> Bool {
  claim @pattern == old @pattern and @stream == old @stream + [byte]
  claim result == has_match_before(@stream, @stream.size, @pattern)

  size = extended(@pattern, @fallbacks, @matched, byte)
  @stream = proof_only(@stream + [byte])
  proof extends_longest(@stream, @stream.size - 1, @pattern, @matched, @pattern.size, size)
  @matched = if size == @pattern.size { @fallbacks[size] } else { size }
  size == @pattern.size
}
