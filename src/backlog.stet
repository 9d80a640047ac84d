// The latest masked text of a session, both directions merged in the order they were released.
// Observers read it through cursors that it knows nothing of, so adding to it takes the same work
// however many are watching and however slow they are.
import shared_state { Table, Visitor }
import ./mask { mask_byte }
import ./side { Both, Side }

// The memory that a backlog keeps by default, in bytes.
pub const default_capacity = 1 << 20

// What a piece is counted as besides its text, so that a flood of single bytes is bounded too.
const piece_overhead = 64

// An offset counts the bytes that one side has sent since the start of the session.
data Piece { side: Side, offset: Int, text: List<u8> }

fn Piece.cost(self) -> Int { @text.size + piece_overhead }

pub type Backlog {
  capacity: Size = default_capacity,
  pieces: Table<Int, Piece> = Table(),  // by number, from dropped_pieces up to added_pieces
  cost: Int = 0,
  dropped_pieces: Int = 0,
  added_pieces: Int = 0,
  // For each side, dropped <= released <= relayed. The masker is holding the last difference.
  pub readonly dropped: Both<Int> = Both { opener: 0, joiner: 0 },
  released: Both<Int> = Both { opener: 0, joiner: 0 },
  pub readonly relayed: Both<Int> = Both { opener: 0, joiner: 0 },
  pub readonly is_closed: Bool = false,
  // Every piece that was ever added, and all of each side's text.
  history: ProofOnly<List<Piece>> = proof_only([]),
  texts: Both<ProofOnly<List<u8>>> = Both { opener: proof_only([]), joiner: proof_only([]) },
}
  claim 0 <= @dropped_pieces <= @added_pieces and @added_pieces == @history.size
  claim every number in @dropped_pieces..@added_pieces {
    @pieces.get(number) is some(piece) and piece == @history[number]
  }

  // The pieces spell out each side's text, with no gap or overlap.
  claim every number, piece in @history {
    piece.offset == size_before(@history, number, piece.side)
      and appears_at(@texts.of(piece.side), piece.text, piece.offset)
  }

  claim every side: Side {
    @dropped.of(side) == size_before(@history, @dropped_pieces, side)
      and @released.of(side) == size_before(@history, @added_pieces, side)
      and @texts.of(side).size == @released.of(side) <= @relayed.of(side)
  }

  // It keeps as many of the latest pieces as fit.
  claim @cost == cost_from(@history, @dropped_pieces) and @cost <= @capacity
  claim @dropped_pieces == 0 or cost_from(@history, @dropped_pieces - 1) > @capacity

  // Nothing that happens later changes the text so far, or puts an observer out of place.
  claim every method { @follows(old self) }

  // All text but masks comes from `add`.
  claim every method except [add] {
    @relayed == old @relayed and every side: Side {
      every at in (old self).text(side).size..@text(side).size { @text(side)[at] == '*' }
    }
  }

  claim every method {
    if old @is_closed {
      @is_closed and every side: Side { @text(side) == (old self).text(side) }
    }
  }

// All the masked text that a side has released, whether or not it's still kept.
pub spec fn Backlog.text(self, side: Side) -> [u8] { @texts.of(side) }

pub spec fn Backlog.follows(self, earlier: Backlog) -> Bool {
  @capacity == earlier.capacity and earlier.history.is_prefix_of(@history) and every side: Side {
    earlier.text(side).is_prefix_of(@text(side)) and earlier.relayed.of(side) <= @relayed.of(side)
  }
}

// How many of a side's bytes are in the first `count` pieces.
spec fn size_before(pieces: [Piece], count: Int, side: Side) -> Int {
  pieces[..count].sum(piece => if piece.side == side { piece.text.size } else { 0 })
}

spec fn cost_from(pieces: [Piece], first: Int) -> Int {
  pieces[first..].sum(piece => piece.text.size + piece_overhead)
}

pub fn Backlog.new() -> Backlog {
  claim result.capacity == 1 << 20 and not result.is_closed
  claim every side: Side { result.text(side) == [] and result.relayed.of(side) == 0 }

  Backlog {}
}

pub fn Backlog.visit_tables(edit self, edit visitor: Visitor) { @pieces.visit(edit visitor) }

// The cost of every piece that was ever added.
pub fn Backlog.total_cost(self) -> Int {
  @released.opener + @released.joiner + @added_pieces * piece_overhead
}

// Records that a side has sent `relayed` more bytes, which released this masked text.
pub fn Backlog.add(edit self, side: Side, relayed: Size, text: [u8]) {
  require @is_closed or @released.of(side) + text.size <= @relayed.of(side) + relayed
  claim @is_closed == old @is_closed
  claim every each: Side {
    if each == side and not @is_closed {
      @text(each) == (old self).text(each) + text
        and @relayed.of(each) == (old @relayed).of(each) + relayed
    } else {
      @text(each) == (old self).text(each) and @relayed.of(each) == (old @relayed).of(each)
    }
  }

  if @is_closed { return }
  @relayed.of(side) += relayed
  if text.is_empty() { return }

  piece = Piece { side, offset: @released.of(side), text }
  @history = proof_only(@history + [piece])
  @texts.of(side) = proof_only(@texts.of(side) + text)
  @released.of(side) += text.size
  @cost += piece.cost()
  @pieces.put(@added_pieces, piece)
  @added_pieces += 1
  while @cost > @capacity {
    invariant every number in @dropped_pieces..@added_pieces {
      @pieces.get(number) is some(kept) and kept == @history[number]
    }

    invariant every each: Side {
      @dropped.of(each) == size_before(@history, @dropped_pieces, each)
    }

    invariant @cost == cost_from(@history, @dropped_pieces)

    oldest = @pieces.at(@dropped_pieces)
    @cost -= oldest.cost()
    @dropped.of(oldest.side) += oldest.text.size
    @pieces.remove(@dropped_pieces)
    @dropped_pieces += 1
  }
}

// The side will send no more. What's still held may be most of a secret, so it's all masked.
pub fn Backlog.finish(edit self, side: Side) {
  claim @is_closed == old @is_closed and (@is_closed or @text(side).size == @relayed.of(side))
  claim @text(side.other()) == (old self).text(side.other())

  @add(side, 0, List.filled(@relayed.of(side) - @released.of(side), mask_byte))
}

// Nothing more will be shown, even if the callers go on. Observers can still read what's here.
pub fn Backlog.close(edit self) {
  claim @is_closed
  claim old @is_closed or every side: Side { @text(side).size == @relayed.of(side) }

  @finish(:opener)
  @finish(:joiner)
  @is_closed = true
}

// An observer's position: the next piece to read, and the next byte that's due from each side.
pub data Cursor { piece: Int, offsets: Both<Int> }

pub fn Cursor.has_reached(self, other: Cursor) -> Bool {
  @offsets.opener >= other.offsets.opener and @offsets.joiner >= other.offsets.joiner
}

// The cursor is past every byte of the pieces before it, and not past any that's yet to be sent.
pub spec fn Backlog.has_position(self, cursor: Cursor) -> Bool {
  0 <= cursor.piece <= @history.size and every side: Side {
    size_before(@history, cursor.piece, side) <= cursor.offsets.of(side) <= @relayed.of(side)
  }
}

// A position stays one, whatever is added or dropped.
pub proof fn position_is_kept(before: Backlog, after: Backlog, cursor: Cursor) {
  require after.follows(before) and before.has_position(cursor)
  claim after.has_position(cursor)
}

// Where a new observer starts. That's past the bytes that are held, since they predate its consent.
pub fn Backlog.end(self) -> Cursor {
  claim @has_position(result) and result.offsets == @relayed

  Cursor { piece: @added_pieces, offsets: @relayed }
}

pub fn Backlog.has_more(self, cursor: Cursor) -> Bool {
  claim result == (cursor.piece < @history.size)

  // An observer is only left waiting once it has had all the text.
  claim if @has_position(cursor) and not result {
    every side: Side { cursor.offsets.of(side) >= @text(side).size }
  }

  cursor.piece < @added_pieces
}

// Some of one side's bytes, from `offset` on.
pub data Span { side: Side, offset: Int, content: Content }
pub type Content = shown(List<u8>) | skipped(size: Int)

pub data Batch { spans: List<Span>, next: Cursor }

spec fn Span.size(self) -> Int {
  match @content {
    :shown(text) => text.size
    :skipped(size) => size
  }
}

// How far one side has got after these spans.
spec fn offset_after(start: Cursor, spans: [Span], side: Side) -> Int {
  start.offsets.of(side) + spans.sum(span => if span.side == side { span.size() } else { 0 })
}

// From `start` to the next cursor, each byte is in exactly one span, and they're in order.
pub spec fn Batch.continues(self, start: Cursor) -> Bool {
  (every side: Side { @next.offsets.of(side) == offset_after(start, @spans, side) })
    and every at, span in @spans {
      span.size() > 0 and span.offset == offset_after(start, @spans[..at], span.side)
    }
}

// The span shows the side's own text at that offset, or else reports bytes that are no longer kept.
pub spec fn Backlog.is_true_span(self, span: Span) -> Bool {
  match span.content {
    :shown(text) => appears_at(@text(span.side), text, span.offset)
    :skipped(size) => span.offset + size <= @dropped.of(span.side)
  }
}

// Reports what was dropped before the observer could read it, and then reads whole pieces until
// they have cost `budget`.
pub fn Backlog.read(self, cursor: Cursor, budget: Int) -> Batch {
  claim result.continues(cursor)
  claim every span in result.spans {
    @is_true_span(span) and span.offset >= cursor.offsets.of(span.side)
  }

  claim result.next.has_reached(cursor)

  // Each read gets further, so an observer that keeps reading catches up.
  claim if @has_position(cursor) { @has_position(result.next) }
  claim if budget > 0 and @has_more(cursor) { result.next.piece > cursor.piece }

  var batch = Batch { spans: [], next: cursor }, cost = 0
  batch.skip_to(:opener, @dropped.opener)
  batch.skip_to(:joiner, @dropped.joiner)
  batch.next.piece = max(cursor.piece, @dropped_pieces)
  while cost < budget and batch.next.piece < @added_pieces {
    // After each piece, the batch so far is one that could be returned.
    invariant batch.continues(cursor)
    invariant batch.next.has_reached(cursor)  // It never goes backward.

    // Its spans are true to the text, and none begins before the cursor.
    invariant every span in batch.spans {
      @is_true_span(span) and span.offset >= cursor.offsets.of(span.side)
    }

    invariant if @has_position(cursor) { @has_position(batch.next) }

    piece = @pieces.at(batch.next.piece)
    batch.show(piece)
    batch.next.piece += 1
    cost += piece.cost()
  }

  batch
}

fn Batch.skip_to(edit self, side: Side, end: Int) {
  claim every start: Cursor {
    if (old self).continues(start) { @continues(start) }
  }

  offset = @next.offsets.of(side)
  if end <= offset { return }
  @spans.push(Span { side, offset, content: :skipped(end - offset) })
  @next.offsets.of(side) = end
}

fn Batch.show(edit self, piece: Piece) {
  claim every start: Cursor {
    if (old self).continues(start) { @continues(start) }
  }

  offset = @next.offsets.of(piece.side)
  end = piece.offset + piece.text.size
  if end <= offset { return }
  @spans.push(Span {
    side: piece.side,
    offset,
    content: :shown(piece.text[offset - piece.offset..]),
  })

  @next.offsets.of(piece.side) = end
}
