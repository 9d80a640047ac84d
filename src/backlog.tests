fn shown(side: Side, offset: Int, text: Str) -> Span {
  Span { side, offset, content: :shown(text.bytes) }
}

fn skipped(side: Side, offset: Int, size: Int) -> Span {
  Span { side, offset, content: :skipped(size) }
}

fn Backlog.say(edit self, side: Side, text: Str) { @add(side, text.size, text) }

fn Backlog.all_from(self, cursor: Cursor) -> List<Span> { @read(cursor, default_capacity).spans }

test "both directions are read in order, a budget at a time" {
  var backlog = Backlog()
  start = backlog.end()
  backlog.say(:opener, "ls")
  backlog.say(:joiner, "a b")
  backlog.say(:opener, "cd")
  first = backlog.read(start, 1)
  expect first.spans == [shown(:opener, 0, "ls")]
  expect backlog.all_from(first.next) == [shown(:joiner, 0, "a b"), shown(:opener, 2, "cd")]
}

test "a slow observer is told what it missed, even from a side that has gone quiet" {
  var backlog = Backlog { capacity: 2 * piece_overhead + 10 }
  backlog.say(:opener, "early")
  start = backlog.end()
  for (side, text) in [(Side.opener, "abc"), (:joiner, "de"), (:joiner, "fg"), (:joiner, "h")] {
    backlog.say(side, text)
  }

  expect backlog.all_from(start) == [
    skipped(:opener, 5, 3),
    skipped(:joiner, 0, 2),
    shown(:joiner, 2, "fg"),
    shown(:joiner, 4, "h"),
  ]
}

test "bytes that were held when an observer arrived aren't shown to it" {
  var backlog = Backlog()
  backlog.add(:opener, 5, "a ")
  start = backlog.end()
  backlog.add(:opener, 2, "hunch")
  expect backlog.all_from(start) == [shown(:opener, 5, "ch")]
}

test "closing masks what's held, and nothing is added afterward" {
  var backlog = Backlog()
  start = backlog.end()
  backlog.add(:opener, 5, "a ")
  backlog.close()
  backlog.add(:opener, 2, "hunch")
  backlog.close()
  expect backlog.all_from(start) == [shown(:opener, 0, "a "), shown(:opener, 2, "***")]
}

type Count = Int where 0 <= it <= 5
type Step = send(Side, size: Count, held: Count) | read(budget: u8)

// Each byte is its own offset, so one that's shown in the wrong place stands out.
fn numbered(start: Int, end: Int) -> List<u8> {
  List.filled_by(end - start, i => u8.wrap(start + i))
}

test "each byte is shown or reported as skipped, once and in order" (
  steps: List<Step>,
  joins_at: Count,
  room: Count,
) {
  var backlog = Backlog { capacity: room * (piece_overhead + 5) + 100 }, cursor = backlog.end()
  var sent = Both { opener: 0, joiner: 0 }, released = copy sent, due = copy sent, unread_cost = 0
  var piece_ends = List<(Side, Int)>(), last_shown = -1
  for index, step in steps + [:read(255), :read(255), :read(255)] {
    match step {
      :send(side, size, held) => {
        sent.of(side) += size
        text = numbered(released.of(side), max(released.of(side), sent.of(side) - held))
        released.of(side) += text.size
        backlog.add(side, size, text)
        piece_ends.push((side, released.of(side)))
        unread_cost += text.size + piece_overhead
        if index < joins_at {
          cursor = backlog.end()
          due = copy sent
        }
      }
      :read(budget) => {
        batch = backlog.read(cursor, budget)
        cursor = batch.next
        for span in batch.spans {
          expect span.offset == due.of(span.side)
          match span.content {
            :shown(text) => {
              expect text == numbered(span.offset, span.offset + text.size)
              due.of(span.side) += text.size

              // The two directions are merged in the order that they were released.
              piece = piece_ends.find((span.side, due.of(span.side))) else panic("not a piece")
              expect piece > last_shown
              last_shown = piece
            }
            :skipped(size) => {
              expect unread_cost > backlog.capacity
              due.of(span.side) += size
            }
          }
        }

        if not backlog.has_more(cursor) { unread_cost = 0 }
      }
    }

    expect backlog.cost <= backlog.capacity
  }

  expect not backlog.has_more(cursor)
  for side in Side.all { expect released.of(side) <= due.of(side) <= sent.of(side) }
}
