part of matcher

// The first `matched` bytes of the pattern end with its first `size`, and `byte` comes after those.
spec fn can_extend(pattern: [u8], matched: Int, byte: u8, size: Int) -> Bool {
  size < pattern.size
    and has_prefix_before(pattern, matched, pattern, size)
    and pattern[size] == byte
}

// `size` is one more than the longest prefix that `byte` can extend, or 0 if there's none.
spec fn is_extension(pattern: [u8], matched: Int, byte: u8, size: Int) -> Bool {
  0 <= size <= matched + 1
    and (size == 0 or can_extend(pattern, matched, byte, size - 1))
    and every longer in size..matched + 1 { not can_extend(pattern, matched, byte, longer) }
}

proof fn one_byte_longer(text: [u8], end: Int, pattern: [u8], size: Int) {
  require 0 <= size < pattern.size and 0 <= end < text.size
  claim has_prefix_before(text, end + 1, pattern, size + 1)
    == (has_prefix_before(text, end, pattern, size) and text[end] == pattern[size])
}

proof fn extends_longest(text: [u8], end: Int, pattern: [u8], matched: Int, limit: Int, size: Int) {
  require end < text.size and limit <= pattern.size
  require is_longest(text, end, pattern, matched, limit)
  require is_extension(pattern, matched, text[end], size)
  claim is_longest(text, end + 1, pattern, size, limit + 1)

  prove every longer in size + 1..limit + 1 {
    not has_prefix_before(text, end + 1, pattern, longer)
  } by {
    one_byte_longer(text, end, pattern, longer - 1)
  }
}

// More bytes don't change what the earlier ones matched.
pub proof fn past_is_kept(text: [u8], more: [u8], pattern: [u8]) {
  claim every end in 0..text.size + 1 {
    every size in 0..pattern.size + 1 {
      has_prefix_before(text + more, end, pattern, size)
        == has_prefix_before(text, end, pattern, size)
    }
  }
}

// A prefix that ends in `more` has to begin either before it or with the pattern's first byte.
proof fn nothing_begins(text: [u8], more: [u8], pattern: [u8]) {
  require pattern.size >= 1 and is_longest(text, text.size, pattern, 0, pattern.size)
  require every at in 0..more.size { more[at] != pattern[0] }
  claim every end in text.size + 1..text.size + more.size + 1 {
    every size in 1..pattern.size + 1 { not has_prefix_before(text + more, end, pattern, size) }
  }

  prove every end in text.size + 1..text.size + more.size + 1 {
    every size in 1..pattern.size + 1 { not has_prefix_before(text + more, end, pattern, size) }
  } by {
    if has_prefix_before(text + more, end, pattern, size) {
      prove has_prefix_before(text, text.size, pattern, text.size - (end - size))
    }
  }
}
