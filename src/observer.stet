// An observer's connection. Its task reads the backlog at its own pace, and nothing waits for it.
import net
import tasks
import server/listener
import ./backlog { Batch, Span }
import ./delivery
import ./protocol { Name }
import ./side { Both }
import ./state { Bookmark, News }
import ./token { Token }
import ./topic { Banner }
import ./transcript { Transcript }
import ./waiting { wait_unless_draining }

// How much of the backlog is sent at a time.
const batch_size = 32 << 10

// An observer that has caught up rests for this long, so that a burst of small packets doesn't have
// to wake it for each one. The rest ends sooner if the backlog is filling or a topic is set, or
// else text would be dropped, or the topic replaced, before it was sent.
const rest_time = 10ms

// Once an observer is removed or its copy has ended, it may take nothing for this long.
const timeout_after_visit = 10m

// However the connection ends, even in a panic, this is dropped, and that runs the cleanup.
unique type Visit { session_id: Int, number: Int } cleanup state.leave(session_id, number)

pub fn serve(edit connection: listener.Connection, ticket: Token) {
  watch(edit connection, ticket)
  match delivery.finish(connection.socket, timeout_after_visit) {
    :taken => delivery.linger(edit connection, timeout_after_visit)
    :stalled => fail listener.EndReason.aborted
    :broken | :interrupted => {}
  }
}

fn watch(edit connection: listener.Connection, ticket: Token) {
  id = ticket.session_id
  address = connection.address().map(address => "{address}") else "unknown"
  (number, names) =
    state.enter(ticket, session => (session.arrive(ticket, address), session.names()))
  visit = Visit { session_id: id, number }
  connection.write_timeout = forever
  socket = connection.socket

  // A write may already be waiting when the visit ends, so the limit runs beside the writes. A
  // shutdown has a limit of its own, and leaves them to that.
  _ = tasks.all(
    () => {
      send_copy(edit connection, visit, names)
      connection.flush()
      tasks.cancel_siblings()
    },
    () => {
      wait_for_end_of_visit(socket, visit)
      if delivery.wait_for_stall(socket, timeout_after_visit) { tasks.cancel_siblings() }
    },
  )
}

// An observer that closes its sending side has left, so that ends the visit too.
fn wait_for_end_of_visit(socket: net.ConnId, visit: Visit) {
  id = visit.session_id
  _ = tasks.race(
    () => state.session_changed(id)
      .wait_until(forever, () => state.is_visit_over(id, visit.number)),
    () => Net.wait_for_close(socket),
  )
}

fn send_copy(edit connection: listener.Connection, visit: Visit, names: Both<Name>) {
  // Each read starts where the last one ended, and only once that one has been sent.
  claim before next_news(_, _, bookmark) {
    match bookmark.position {
      none => next_news never called
      some(cursor) => (last next_news returned :admitted(start) and cursor == start)
        or (last next_news returned :update(_, batch)
          and cursor == batch.next
          and is_written(batch))
    }
  }

  claim before send_spans(_, _, spans) {
    last next_news returned :update(_, batch) and spans == batch.spans
  }

  // A topic is sent before the next read, and counts as had only once it has been.
  claim before next_news(_, _, _) {
    if last next_news returned :update(some(banner), _) {
      last send_topic(_, _, sent) returned _ and sent == banner
    }
  }

  claim before next_news(_, _, bookmark) {
    match bookmark.last_topic {
      none => send_topic never called
      some(had) => last send_topic(_, _, sent) returned _ and had == sent.number()
    }
  }

  // A stalled observer holds whatever it's being sent, and talk.options has room for this much.
  claim before listener.Connection.send(_, bytes) { bytes.size <= 64 << 10 }

  connection.send("waiting\n")
  var transcript = Transcript(names), bookmark = Bookmark {}
  loop {
    match next_news(edit connection, visit, bookmark) {
      :admitted(start) => {
        bookmark.position = start
        at = start.offsets
        connection.send("watching {names.opener} {at.opener} {names.joiner} {at.joiner}\n")
      }
      :update(banner, batch) => {
        if banner is some(latest) {
          bookmark.last_topic = latest.number()
          send_topic(edit connection, edit transcript, latest)
        }

        bookmark.position = batch.next
        send_spans(edit connection, edit transcript, batch.spans)
      }
      :removed => return connection.send(transcript.notice("removed"))
      :ended => return connection.send(transcript.notice("ended"))
    }
  }
}

fn send_topic(edit connection: listener.Connection, edit transcript: Transcript, banner: Banner) {
  connection.send(transcript.notice(banner.line()))
}

spec fn is_written(batch: Batch) -> Bool {
  last send_spans(_, _, spans) returned _ and spans == batch.spans
}

fn send_spans(
  edit connection: listener.Connection,
  edit transcript: Transcript,
  take spans: List<Span>,
) {
  // Each part is sent once, before the next is written, until there are no more.
  claim before listener.Connection.send(_, bytes) {
    Transcript.next_part.calls.size == listener.Connection.send.calls.size + 1
      and last Transcript.next_part returned some(part)
      and bytes == part
  }

  claim before Transcript.next_part(_, _) {
    listener.Connection.send.calls.size == Transcript.next_part.calls.size
  }

  claim if succeeds { last Transcript.next_part returned none }

  // The transcript is given all of the spans, and then all that it left of them.
  claim before Transcript.next_part(_, given) {
    (Transcript.next_part never called and given == spans)
      or (last Transcript.next_part(_, left) returned _ and given == left)
  }

  var rest = take spans
  while transcript.next_part(edit rest) is some(part) { connection.send(part) }
}

// What an observer sends isn't read here, so a flood of it costs the callers nothing.
fn next_news(edit connection: listener.Connection, visit: Visit, bookmark: Bookmark) -> News {
  claim if succeeds {
    last state.news(id, number, from, _) returned some(news)
      and id == visit.session_id
      and number == visit.number
      and from == bookmark
      and news == result
  }

  (id, number) = (visit.session_id, visit.number)
  connection.flush()
  if not state.has_news(id, number, bookmark) { _ = state.rest_ended(id).wait(rest_time) }
  loop {
    outcome = wait_unless_draining(
      edit connection,
      state.view_changed(id),
      () => state.has_news(id, number, bookmark),
    )
    if outcome is :peer_closed { fail listener.EndReason.closed }
    if state.news(id, number, bookmark, batch_size) is some(news) { return news }
  }
}
