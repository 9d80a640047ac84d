part of mask

spec fn Enclosure.markers(self) -> Markers {
  Markers { open: @open.pattern, close: @close.pattern }
}

spec fn Enclosure.has_markers(self, markers: Markers) -> Bool {
  @open.pattern == markers.open and @close.pattern == markers.close
}

// Each matcher that's in use has read the stream from where its marker may begin.
spec fn follows_turns(enclosure: Enclosure) -> Bool {
  stream = enclosure.stream
  here = place(enclosure.markers(), stream, stream.size)
  enclosure.is_inside == here.is_inside
    and (not here.is_inside or enclosure.close.stream == stream[here.since..])
    and if enclosure.open.pattern == enclosure.close.pattern {
      here.is_inside or enclosure.open.stream == stream[here.since..]
    } else {
      enclosure.open.stream == stream
    }
}

// `open` has read the whole stream. In private text, `close` has read at least all that follows the
// last opening marker.
spec fn follows_every_opening(enclosure: Enclosure) -> Bool {
  stream = enclosure.stream
  start = stream.size - enclosure.since_open
  from = stream.size - enclosure.close.stream.size
  enclosure.open.stream == stream
    and if enclosure.is_inside {
      is_last_match(stream, start, enclosure.open.pattern)
        and is_open_since(enclosure.markers(), stream, start, stream.size)
        and 0 <= from <= start
        and enclosure.close.stream == stream[from..]
    } else {
      not is_open(enclosure.markers(), stream, stream.size)
    }
}

spec fn follow_secrets(matchers: [Matcher], rules: Rules, stream: [u8]) -> Bool {
  matchers.size == rules.secrets.size and every i in 0..matchers.size {
    matchers[i].pattern == rules.secrets[i] and matchers[i].stream == stream
  }
}

spec fn follow_markers(enclosures: [Enclosure], rules: Rules, stream: [u8]) -> Bool {
  enclosures.size == rules.markers.size and every i in 0..enclosures.size {
    enclosures[i].has_markers(rules.markers[i]) and enclosures[i].stream == stream
  }
}

proof fn private_is_kept(markers: Markers, text: [u8], more: [u8]) {
  claim every at in 0..text.size + 1 {
    is_private(markers, text + more, at) == is_private(markers, text, at)
  }
}

proof fn needs_room_to_open(markers: Markers, text: [u8]) {
  claim every at in 0..text.size {
    if markers.open.size > text.size { not is_private(markers, text, at) }
  }
}

proof fn enclosed_is_kept(rules: Rules, text: [u8], more: [u8]) {
  claim every at in 0..text.size {
    is_enclosed(rules.markers, rules.markers.size, text + more, at)
      == is_enclosed(rules.markers, rules.markers.size, text, at)
  }
}

proof fn match_in_tail(text: [u8], from: Int, end: Int, pattern: [u8]) {
  require 0 <= from <= end <= text.size
  claim has_match_before(text[from..], end - from, pattern)
    == (has_match_before(text, end, pattern) and end - pattern.size >= from)
}

// The place stays the same until the marker that's due has ended. `due` is what its matcher had
// read.
proof fn next_marker(markers: Markers, text: [u8], due: [u8], more: [u8], has_ended: Bool) {
  spec last = place(markers, text, text.size)
  spec marker = due_marker(markers, last)
  spec quiet = more.size + if has_ended { 0 } else { 1 }

  require due == text[earliest_marker(markers, last)..]
  require every end in due.size + 1..due.size + quiet {
    not has_match_before(due + more, end, marker)
  }

  require if has_ended {
    more.size >= 1 and has_match_before(due + more, due.size + more.size, marker)
  }

  claim every at in text.size..text.size + quiet { place(markers, text + more, at) == last }
  claim if has_ended {
    place(markers, text + more, text.size + more.size)
      == Place { is_inside: not last.is_inside, since: text.size + more.size }
  }

  from = earliest_marker(markers, last)
  prove due + more == (text + more)[from..]
  prove every at in text.size..text.size + quiet { place(markers, text + more, at) == last } by {
    match_in_tail(text + more, from, at, marker)
  }
}

// The marker that ended at `start` stays open until a closing one has ended. `due` is what the
// closing one's matcher had read.
proof fn stays_open(
  markers: Markers,
  text: [u8],
  due: [u8],
  more: [u8],
  start: Int,
  has_ended: Bool,
) {
  spec from = text.size - due.size
  spec quiet = more.size + if has_ended { 0 } else { 1 }

  require 0 <= from <= start <= text.size and due == text[from..]
  require is_open_since(markers, text, start, text.size)
  require every end in due.size + 1..due.size + quiet {
    not has_match_before(due + more, end, markers.close)
  }

  require if has_ended {
    has_match_before(due + more, due.size + more.size, markers.close)
  }

  claim every at in text.size..text.size + quiet { is_open_since(markers, text + more, start, at) }
  claim if has_ended {
    has_match_before(text + more, text.size + more.size, markers.close)
  }

  prove due + more == (text + more)[from..]
  prove every end in max(text.size + 1, start + markers.close.size)..text.size + quiet {
    not has_match_before(text + more, end, markers.close)
  } by {
    match_in_tail(text + more, from, end, markers.close)
  }
}

// What closes the last opening marker closes all of the earlier ones too.
proof fn last_opening_decides(markers: Markers, text: [u8], start: Int) {
  claim if is_last_match(text, start, markers.open) {
    is_open(markers, text, text.size) == is_open_since(markers, text, start, text.size)
  }
}

// The held bytes need only the masks of secrets that end in `more`.
proof fn still_hidden(rules: Rules, text: [u8], covered: [u8], more: [u8], start: Int, held: [u8]) {
  spec count = rules.secrets.size

  require is_masked_from(rules, text, covered, start, held) and start + held.size == text.size

  claim every i in 0..count {
    every at in 0..held.size {
      if is_in_secret(rules.secrets[i], text, start + at) { held[at] == '*' }
    }
  }

  claim every at in 0..held.size {
    if not is_in_secrets(rules.secrets, count, text + more, start + at) {
      held[at] == if is_hidden(rules, text + more, start + at) { '*' } else { covered[start + at] }
    }
  }

  enclosed_is_kept(rules, text, more)
}

proof fn longest_match_is_held(matchers: [Matcher], rules: Rules, text: [u8], size: Int) {
  require follow_secrets(matchers, rules, text)
  require every i in 0..matchers.size { matchers[i].matched <= size }
  require size == 0 or any i in 0..matchers.size { matchers[i].matched == size }
  claim is_release_point(rules, text, text.size - size)
}

proof fn no_later_match(rules: Rules, text: [u8], more: [u8], point: Int, at: Int, index: Int) {
  require is_release_point(rules, text, point) and 0 <= at < point
  require 0 <= index < rules.secrets.size
  claim is_in_secret(rules.secrets[index], text + more, at)
    == is_in_secret(rules.secrets[index], text, at)

  secret = rules.secrets[index]
  prove every end in text.size + 1..at + secret.size + 1 {
    not has_match_before(text + more, end, secret)
  } by {
    if has_match_before(text + more, end, secret) {
      prove has_prefix_before(text, text.size, secret, text.size - (end - secret.size))
    }
  }
}
