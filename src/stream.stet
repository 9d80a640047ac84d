// A caller's stream connection, which carries the traffic and nothing else. Its task writes what it
// reads straight to the other caller's socket, so only that caller can hold it up.
import net
import tasks
import server/listener
import ./mask { Masker }
import ./side { Side }
import ./state
import ./token { Token }

const max_chunk_size = 16 << 10

// A socket belongs to one thread, so these can't be in the state that observers share.
pub shared port Streams = SocketTable { put, remove, get }

pub type SocketTable { sockets: Map<(Int, Side), net.ConnId> = Map() }

pub fn SocketTable.new() -> SocketTable { SocketTable {} }

fn SocketTable.put(edit self, id: Int, side: Side, socket: net.ConnId) {
  @sockets[(id, side)] = socket
}

fn SocketTable.remove(edit self, id: Int, side: Side) { @sockets.swap_remove((id, side)) }

fn SocketTable.get(self, id: Int, side: Side) -> net.ConnId? { @sockets.get((id, side)) }

// However the connection ends, even in a panic, this is dropped, and that runs the cleanup.
unique type Attachment { session_id: Int, side: Side } cleanup detach(session_id, side)

fn detach(session_id: Int, side: Side) {
  state.change(session_id, session => session.detach_stream(side))
  Streams.remove(session_id, side)
}

pub fn serve(edit connection: listener.Connection, token: Token) {
  side = state.enter(token, session => session.attach_stream(token))
  attachment = Attachment { session_id: token.session_id, side }
  Streams.put(token.session_id, side, connection.socket)
  connection.idle_timeout = forever

  // A stream that's cut short is reset, so that it can't look complete.
  Net.reset_on_close(connection.socket)

  // The listener's goodbye for any other reason would become part of the traffic.
  relay(edit connection, attachment) catch _ { fail listener.EndReason.aborted }
}

fn relay(edit connection: listener.Connection, attachment: Attachment) {
  id = attachment.session_id
  peer = wait_for_peer(edit connection, attachment)

  // This task may be waiting on either socket when the other caller's stream breaks.
  tasks.cancel_when(
    () => {
      forward(edit connection, attachment, peer)
      Net.shutdown(peer)
      state.change_backlog(id, backlog => backlog.finish(attachment.side))
      state.change(id, session => session.finish_stream(attachment.side))
      wait_until_over(id)  // The other caller may still be sending to this socket.
    },
    () => wait_until_over(id),
  )
}

// Whatever the caller sends in the meantime is kept, even if it then closes its sending side.
fn wait_for_peer(edit connection: listener.Connection, attachment: Attachment) -> net.ConnId {
  id = attachment.session_id
  loop {
    connection.mark_idle()
    _ = connection.wait_for(
      state.session_changed(id),
      forever,
      () => state.read(id, session => session.phase is :live | :over),
    )
    match state.read(id, session => session.phase) {
      :live =>
        return Streams.get(id, attachment.side.other()) else panic("a live session has two streams")
      :over => fail listener.EndReason.aborted
      :pairing(_) | :preparing => {}
    }
  }
}

fn wait_until_over(id: Int) {
  _ = state.session_changed(id)
    .wait_until(forever, () => state.read(id, session => session.phase is :over))
}

// Returns once the caller has closed its sending side.
fn forward(edit connection: listener.Connection, attachment: Attachment, peer_socket: net.ConnId) {
  id = attachment.session_id

  // This runs from the first byte even with nobody watching, since an observer may arrive in the
  // middle of a secret.
  var masker = Masker(state.read(id, session => session.rules()))
  var peer = listener.wrap_outgoing(peer_socket, forever)
  loop {
    connection.mark_idle()
    chunk = connection.read_some(max_chunk_size) catch :closed { return }

    // This never waits. It comes before the write so that no answer can be shown before its
    // question.
    text = masker.feed(chunk)
    state.change_backlog(id, backlog => backlog.add(attachment.side, chunk.size, text))
    peer.send(chunk)
    peer.flush()
  }
}
