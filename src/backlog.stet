// The latest masked text of a session, both directions merged in the order they were released.
// Observers read it through cursors that it knows nothing of, so adding to it takes the same work
// however many are watching and however slow they are.
import shared_state { Queue, Visitor }
import ./mask { mask_byte }
import ./side { Both, Side }

// The memory that a backlog keeps by default, in bytes.
pub const default_capacity = 1 << 20

// What a piece is counted as besides its text, so that a flood of single bytes is bounded too.
const piece_overhead = 64

// An offset counts the bytes that one side has sent since the start of the session.
data Piece { side: Side, offset: Int, text: List<u8> }

fn Piece.cost(self) -> Int { @text.size + piece_overhead }

pub type Backlog {
  capacity: Int = default_capacity,
  pieces: Queue<Piece> = Queue(),
  cost: Int = 0,
  dropped_pieces: Int = 0,
  // For each side, dropped <= released <= relayed. The masker is holding the last difference.
  dropped: Both<Int> = Both { opener: 0, joiner: 0 },
  released: Both<Int> = Both { opener: 0, joiner: 0 },
  relayed: Both<Int> = Both { opener: 0, joiner: 0 },
  pub readonly is_closed: Bool = false,
}

pub fn Backlog.new() -> Backlog { Backlog {} }

pub fn Backlog.visit_tables(edit self, edit visitor: Visitor) { @pieces.visit(edit visitor) }

// Records that a side has sent `relayed` more bytes, which released this masked text.
pub fn Backlog.add(edit self, side: Side, relayed: Size, text: [u8]) {
  if @is_closed { return }
  @relayed.of(side) += relayed
  if text.is_empty() { return }

  piece = Piece { side, offset: @released.of(side), text }
  @released.of(side) += text.size
  @cost += piece.cost()
  @pieces.push_back(piece)
  while @cost > @capacity {
    oldest = @pieces.pop_front() else panic("only pieces have a cost")
    @cost -= oldest.cost()
    @dropped_pieces += 1
    @dropped.of(oldest.side) += oldest.text.size
  }
}

// The side will send no more. What's still held may be most of a secret, so it's all masked.
pub fn Backlog.finish(edit self, side: Side) {
  @add(side, 0, List.filled(@relayed.of(side) - @released.of(side), mask_byte))
}

// Nothing more will be shown, even if the callers go on. Observers can still read what's here.
pub fn Backlog.close(edit self) {
  for side in Side.all { @finish(side) }
  @is_closed = true
}

// An observer's position: the next piece to read, and the next byte that's due from each side.
pub data Cursor { piece: Int, offsets: Both<Int> }

// Where a new observer starts. That's past the bytes that are held, since they predate its consent.
pub fn Backlog.end(self) -> Cursor {
  Cursor { piece: @dropped_pieces + @pieces.size(), offsets: @relayed }
}

pub fn Backlog.has_more(self, cursor: Cursor) -> Bool { cursor.piece < @end().piece }

// Some of one side's bytes, from `offset` on.
pub data Span { side: Side, offset: Int, content: Content }
pub type Content = shown(List<u8>) | skipped(size: Int)

pub data Batch { spans: List<Span>, next: Cursor }

spec fn Span.size(self) -> Int {
  match @content {
    :shown(text) => text.size
    :skipped(size) => size
  }
}

// How far one side has got after these spans.
spec fn offset_after(start: Cursor, spans: [Span], side: Side) -> Int {
  start.offsets.of(side) + spans.sum(span => if span.side == side { span.size() } else { 0 })
}

// From `start` to the next cursor, each byte is in exactly one span, and they're in order.
spec fn Batch.continues(self, start: Cursor) -> Bool {
  (every side: Side { @next.offsets.of(side) == offset_after(start, @spans, side) })
    and every at, span in @spans {
      span.size() > 0 and span.offset == offset_after(start, @spans[..at], span.side)
    }
}

// Reports what was dropped before the observer could read it, and then reads whole pieces until
// they have cost `budget`.
pub fn Backlog.read(self, cursor: Cursor, budget: Int) -> Batch {
  claim result.continues(cursor)

  var batch = Batch { spans: [], next: cursor }, cost = 0
  batch.skip_to(:opener, @dropped.opener)
  batch.skip_to(:joiner, @dropped.joiner)
  batch.next.piece = max(cursor.piece, @dropped_pieces)
  while cost < budget and @pieces.get(batch.next.piece - @dropped_pieces) is some(piece) {
    batch.show(piece)
    batch.next.piece += 1
    cost += piece.cost()
  }

  batch
}

fn Batch.skip_to(edit self, side: Side, end: Int) {
  claim every start: Cursor {
    if (old self).continues(start) { @continues(start) }
  }

  offset = @next.offsets.of(side)
  if end <= offset { return }
  @spans.push(Span { side, offset, content: :skipped(end - offset) })
  @next.offsets.of(side) = end
}

fn Batch.show(edit self, piece: Piece) {
  claim every start: Cursor {
    if (old self).continues(start) { @continues(start) }
  }

  offset = @next.offsets.of(piece.side)
  end = piece.offset + piece.text.size
  if end <= offset { return }
  @spans.push(Span {
    side: piece.side,
    offset,
    content: :shown(piece.text[offset - piece.offset..]),
  })

  @next.offsets.of(piece.side) = end
}
