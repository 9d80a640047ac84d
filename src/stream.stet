// A caller's stream connection, which carries the traffic and nothing else. Its task waits for the
// start, passes on what it reads, and then ends its own socket. That's a clean close if both
// streams have closed, and otherwise a reset. No task resets the other caller's socket.
//
// Whoever notices that a stream has broken records it in the session, where both tasks find it:
// - `pass_on_traffic` notices when a read fails.
// - `notice_break` notices while the task isn't reading.
// - The other stream's task notices when its write fails, in forwarding.stet.
part forwarding

import net
import sockets { Sockets }
import tasks
import server/listener { Connection }
import ./cover { Cover }
import ./delivery
import ./mask { Masker }
import ./rules { Rules }
import ./session { Session }
import ./side { Side }
import ./state
import ./token { Token }
import ./waiting { wait_for_session, wait_unless_draining }

// Once a stream has broken, the other caller has this long to attach its own, or to take more of
// what's left.
const timeout_after_break = 10s

// A socket belongs to one thread, so these can't be in the state that observers share.
pub shared port Streams = SocketTable { put, remove, get }

pub type SocketTable { sockets: Map<(Int, Side), net.ConnId> = Map() }

pub fn SocketTable.new() -> SocketTable { SocketTable {} }

fn SocketTable.put(edit self, id: Int, side: Side, socket: net.ConnId) {
  @sockets[(id, side)] = socket
}

fn SocketTable.remove(edit self, id: Int, side: Side) { @sockets.swap_remove((id, side)) }

fn SocketTable.get(self, id: Int, side: Side) -> net.ConnId? { @sockets.get((id, side)) }

// However the connection ends, even in a panic, this is dropped, and that runs the cleanup.
unique type Attachment { session_id: Int, side: Side } cleanup detach(session_id, side)

fn detach(session_id: Int, side: Side) {
  state.change(session_id, session => session.detach_stream(side))
  Streams.remove(session_id, side)
}

pub fn serve(edit connection: Connection, token: Token) {
  side = state.enter(token, session => session.attach_stream(token))
  attachment = Attachment { session_id: token.session_id, side }
  Streams.put(token.session_id, side, connection.socket)
  connection.idle_timeout = forever

  // A stream that's cut short is reset, so that it can't look complete.
  Net.reset_on_close(connection.socket)

  socket = connection.socket
  tasks.cancel_when(
    () => relay(edit connection, attachment),
    () => notice_break(socket, attachment),
  ) catch _ {
    // The listener's goodbye for any other reason would become part of the traffic.
    fail listener.EndReason.aborted
  }
}

// A stream can break while its task is waiting for the other caller, and so isn't reading. This
// runs until it's canceled.
fn notice_break(socket: net.ConnId, attachment: Attachment) {
  // A reset that comes after a close doesn't count. It may just be the answer to a keepalive, from
  // a system that has sent everything and forgotten the socket.
  if Net.wait_for_close(socket) is :closed and Net.peek(socket) is :broken {
    break_stream(attachment.session_id, attachment.side)
  }

  _ = tasks.sleep(forever)
}

fn break_stream(id: Int, side: Side) { state.change(id, session => session.break_stream(side)) }

fn relay(edit connection: Connection, attachment: Attachment) {
  // Returning closes the socket, so it waits until the caller has taken everything. Only a broken
  // socket or a shutdown ends that wait.
  claim if succeeds {
    last Net.unacked_bytes((old connection).socket) returned 0
      or last Net.peek((old connection).socket) returned :broken
      or last waiting.is_interrupted returned true
  }

  (id, side, socket) = (attachment.session_id, attachment.side, connection.socket)
  wait_for_start(edit connection, id, side)
  pass_on_traffic(edit connection, attachment)

  // The other caller may still be sending to this socket.
  wait_for_session(id, forever, session => session.has_lost_peer(side))
  if state.read(id, Session.is_complete) {
    _ = delivery.finish(socket, patience: forever)
  } else {
    reset_after_delivery(socket, id)
    fail listener.EndReason.aborted
  }
}

// Whatever the caller sends in the meantime is kept, even if its stream then closes or breaks.
fn wait_for_start(edit connection: Connection, id: Int, side: Side) {
  while state.read(id, session => session.is_awaiting_peer(side)) {
    _ = wait_unless_draining(
      edit connection,
      state.session_changed(id),
      () => not state.read(id, session => session.is_awaiting_peer(side)),
    ) catch :aborted {
      break
    }
  }

  // The stream has broken, and the other caller has a while to come for what it left.
  if state.read(id, Session.is_before_start) {
    _ = connection.peek(1)  // This fails if it left nothing.
    wait_for_session(id, timeout_after_break, session => not session.is_before_start())
  }

  if state.read(id, session => session.phase is not :live) { fail listener.EndReason.aborted }
}

// Forwards all that the stream has to give, and records how it ended.
fn pass_on_traffic(edit connection: Connection, attachment: Attachment) {
  (id, side, socket) = (attachment.session_id, attachment.side, connection.socket)
  peer = Streams.get(id, side.other()) else panic("a live session has two streams")
  ending = tasks.cancel_when(
    () => forward(edit connection, attachment, peer),
    () => wait_until_drained(socket, id, side),
  )
  match ending {
    :closed => Net.shutdown(peer)
    :cut_short => break_stream(id, side)
  }

  state.finish_text(id, side)
  state.change(id, session => session.finish_stream(side))
}

// What's left of the other caller's traffic comes before the reset.
fn reset_after_delivery(socket: net.ConnId, id: Int) {
  _ = delivery.wait(socket, timeout_after_break, () => state.read(id, Session.is_over))
  net.reset(socket)

  // Leaving would end the session, and observers may have yet to get some of that traffic.
  wait_for_session(id, forever, Session.is_over)
}
