// Proves that a cover, a masker and a backlog together show no secret and nothing that's covered.
// Nothing calls this code. The claims in forwarding.stet say that a stream makes the calls that
// `covering_reaches_masker` and `relaying_keeps_copy` do.
import ../backlog { Backlog, Span }
import ../cover { Cover, Cues }
import ../mask { Masker, is_hidden, is_masked_from, is_release_point }
import ../rules { Rules }
import ../side { Side }

// The side's text is the masked form of the masker's stream, up to the bytes that are held.
pub spec fn is_copy(log: Backlog, side: Side, masker: Masker) -> Bool {
  log.relayed.of(side) == masker.stream.size
    and is_masked_from(masker.rules, masker.stream, masker.covered, 0, log.text(side))
    and is_release_point(masker.rules, masker.stream, log.text(side).size)
}

// The masker's copy has a mask for each byte that a prompt or a switch hides, and for no other.
pub spec fn has_cover(masker: Masker, cover: Cover) -> Bool {
  masker.stream == cover.history.text
    and masker.covered.size == masker.stream.size
    and every at in 0..masker.stream.size {
      masker.covered[at] == if cover.history.is_covered(at) { '*' } else { masker.stream[at] }
    }
}

pub proof fn starts_as_copy(rules: Rules, side: Side) {
  claim has_cover(Masker(rules), Cover(rules.prompts))
  claim is_copy(Backlog(), side, Masker(rules))
}

pub fn covering_reaches_masker(edit cover: Cover, edit masker: Masker, chunk: [u8], cues: Cues) {
  claim if has_cover(old masker, old cover) { has_cover(masker, cover) }

  spec before = cover.history
  prove every at in 0..before.text.size {
    before.followed_by(chunk, cues).is_covered(at) == before.is_covered(at)
  }

  _ = masker.feed(chunk, cover.feed(chunk, cues).text)
}

pub fn relaying_keeps_copy(
  edit log: Backlog,
  side: Side,
  edit masker: Masker,
  chunk: [u8],
  covered: [u8],
) {
  proved require covered.size == chunk.size
  claim if is_copy(old log, side, old masker) and not log.is_closed { is_copy(log, side, masker) }

  spec was_copy = is_copy(log, side, masker)
  spec before = masker.stream
  spec point = log.text(side).size
  text = masker.feed(chunk, covered)
  prove every at in 0..point {
    if was_copy {
      is_hidden(masker.rules, before + chunk, at) == is_hidden(masker.rules, before, at)
    }
  } by {
    mask.released_text_is_final(masker.rules, before, chunk, point, at)
  }

  log.add(side, chunk.size, text)
}

// Only masks have been added to the side's text since then, as `finish` and `close` do.
pub spec fn is_padded(log: Backlog, later: Backlog, side: Side) -> Bool {
  later.follows(log)
    and every at in log.text(side).size..later.text(side).size { later.text(side)[at] == '*' }
}

// Whatever is read has a mask for each byte of a secret or of private text. That's so even if the
// secret ends in `more`, which the masker hasn't had.
pub proof fn nothing_hidden_is_read(
  log: Backlog,
  later: Backlog,
  masker: Masker,
  span: Span,
  more: [u8],
  at: Int,
) {
  require is_copy(log, span.side, masker) and is_padded(log, later, span.side)
  require later.is_true_span(span)
  claim if span.content is :shown(text) and 0 <= at < text.size {
    if is_hidden(masker.rules, masker.stream + more, span.offset + at) { text[at] == '*' }
  }

  point = log.text(span.side).size
  if 0 <= span.offset + at < point {
    mask.released_text_is_final(masker.rules, masker.stream, more, point, span.offset + at)
  }
}

// The same goes for each byte that a prompt or a switch hides, however late it's released or read.
pub proof fn nothing_covered_is_read(
  log: Backlog,
  later: Backlog,
  masker: Masker,
  cover: Cover,
  span: Span,
  at: Int,
) {
  require is_copy(log, span.side, masker) and is_padded(log, later, span.side)
  require has_cover(masker, cover) and later.is_true_span(span)
  claim if span.content is :shown(text) and 0 <= at < text.size {
    if cover.history.is_covered(span.offset + at) { text[at] == '*' }
  }
}
