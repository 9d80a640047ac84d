// Finds one pattern in a stream that arrives in pieces, by the Knuth-Morris-Pratt method. It keeps
// none of the stream, and its time is linear in the stream's size whatever the pattern is.

pub const max_pattern_size = 2048

pub type Pattern = List<u8> where 1 <= it.size <= max_pattern_size

pub type Matcher {
  pub readonly pattern: Pattern,
  // For each prefix of the pattern, by size, the size of the longest shorter one that it ends with.
  fallbacks: List<Size>,
  // The size of the longest prefix, short of the whole pattern, that the stream ends with.
  pub readonly matched: Size = 0,
}

pub fn Matcher.new(pattern: Pattern) -> Matcher {
  var fallbacks: List<Size> = [0, 0]
  for size in 1..pattern.size {
    fallbacks.push(extended(pattern, fallbacks, fallbacks[size], pattern[size]))
  }

  Matcher { pattern, fallbacks }
}

// How much of the pattern is matched after `byte`, if `matched` bytes were before it.
fn extended(pattern: [u8], fallbacks: [Size], matched: Size, byte: u8) -> Size {
  var size = matched
  while pattern[size] != byte {
    if size == 0 { return 0 }
    size = fallbacks[size]
  }

  size + 1
}

// Forgets the stream so far.
pub fn Matcher.restart(edit self) { @matched = 0 }

// Reads `bytes` up to the end of the next match, and returns how many that took. If no match ends
// in them, it reads them all and returns none. A match may overlap the one before it.
pub fn Matcher.read_to_match(edit self, bytes: [u8]) -> Size? {
  var at: Size = 0
  loop {
    if @matched == 0 { at += bytes[at..].find_or_end(@pattern[0]) }
    if at == bytes.size { return none }
    at += 1
    if @read_byte(bytes[at - 1]) { return at }
  }
}

// Reads all of `bytes`, and ignores any matches.
pub fn Matcher.read_all(edit self, bytes: [u8]) {
  var at: Size = 0
  while @read_to_match(bytes[at..]) is some(size) { at += size }
}

// Returns whether a match ends with this byte.
fn Matcher.read_byte(edit self, byte: u8) -> Bool {
  size = extended(@pattern, @fallbacks, @matched, byte)
  @matched = if size == @pattern.size { @fallbacks[size] } else { size }
  size == @pattern.size
}
