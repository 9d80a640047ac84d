// Proves that a masker and a backlog together show no secret. Nothing calls this code. The claims
// on `stream.forward` say that it makes the calls that `relaying_keeps_copy` does.
import ./backlog { Backlog, Span }
import ./mask { Masker, Rules, is_hidden, is_masked_from, is_release_point }
import ./side { Side }

// The side's text is the masked form of the masker's stream, up to the bytes that are held.
pub spec fn is_copy(log: Backlog, side: Side, masker: Masker) -> Bool {
  log.relayed.of(side) == masker.stream.size
    and is_masked_from(masker.rules, masker.stream, masker.covered, 0, log.text(side))
    and is_release_point(masker.rules, masker.stream, log.text(side).size)
}

pub proof fn starts_as_copy(rules: Rules, side: Side) {
  claim is_copy(Backlog(), side, Masker(rules))
}

pub fn relaying_keeps_copy(
  edit log: Backlog,
  side: Side,
  edit masker: Masker,
  chunk: [u8],
  covered: [u8],
) {
  proved require covered.size == chunk.size
  claim if is_copy(old log, side, old masker) and not log.is_closed { is_copy(log, side, masker) }

  spec was_copy = is_copy(log, side, masker)
  spec before = masker.stream
  spec point = log.text(side).size
  text = masker.feed(chunk, covered)
  prove every at in 0..point {
    if was_copy {
      is_hidden(masker.rules, before + chunk, at) == is_hidden(masker.rules, before, at)
    }
  } by {
    mask.released_text_is_final(masker.rules, before, chunk, point, at)
  }

  log.add(side, chunk.size, text)
}

// Only masks have been added to the side's text since then, as `finish` and `close` do.
pub spec fn is_padded(log: Backlog, later: Backlog, side: Side) -> Bool {
  later.follows(log)
    and every at in log.text(side).size..later.text(side).size { later.text(side)[at] == '*' }
}

// Whatever is read has a mask for each byte of a secret or of private text. That's so even if the
// secret ends in `more`, which the masker hasn't had.
pub proof fn nothing_hidden_is_read(
  log: Backlog,
  later: Backlog,
  masker: Masker,
  span: Span,
  more: [u8],
  at: Int,
) {
  require is_copy(log, span.side, masker) and is_padded(log, later, span.side)
  require later.is_true_span(span)
  claim if span.content is :shown(text) and 0 <= at < text.size {
    if is_hidden(masker.rules, masker.stream + more, span.offset + at) { text[at] == '*' }
  }

  point = log.text(span.side).size
  if 0 <= span.offset + at < point {
    mask.released_text_is_final(masker.rules, masker.stream, more, point, span.offset + at)
  }
}
