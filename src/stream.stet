// A caller's stream connection, which carries the traffic and nothing else. Its task writes what it
// reads straight to the other caller's socket, so only that caller can hold it up.
import net
import sockets { Sockets }
import tasks
import server/listener { Connection }
import ./cover { Cover }
import ./delivery
import ./mask { Masker, Rules }
import ./session { Session }
import ./side { Side }
import ./state
import ./token { Token }
import ./waiting { wait_unless_draining }

const max_chunk_size = 16 << 10

// Once a stream has broken, the other caller may take none of what's left for this long.
const stall_timeout = 10s

// A socket belongs to one thread, so these can't be in the state that observers share.
pub shared port Streams = SocketTable { put, remove, get }

pub type SocketTable { sockets: Map<(Int, Side), net.ConnId> = Map() }

pub fn SocketTable.new() -> SocketTable { SocketTable {} }

fn SocketTable.put(edit self, id: Int, side: Side, socket: net.ConnId) {
  @sockets[(id, side)] = socket
}

fn SocketTable.remove(edit self, id: Int, side: Side) { @sockets.swap_remove((id, side)) }

fn SocketTable.get(self, id: Int, side: Side) -> net.ConnId? { @sockets.get((id, side)) }

// However the connection ends, even in a panic, this is dropped, and that runs the cleanup.
unique type Attachment { session_id: Int, side: Side } cleanup detach(session_id, side)

fn detach(session_id: Int, side: Side) {
  state.change(session_id, session => session.detach_stream(side))
  Streams.remove(session_id, side)
}

pub fn serve(edit connection: Connection, token: Token) {
  side = state.enter(token, session => session.attach_stream(token))
  attachment = Attachment { session_id: token.session_id, side }
  Streams.put(token.session_id, side, connection.socket)
  connection.idle_timeout = forever

  // A stream that's cut short is reset, so that it can't look complete.
  Net.reset_on_close(connection.socket)

  socket = connection.socket
  tasks.cancel_when(
    () => relay(edit connection, attachment),
    () => look_out(socket, attachment),
  ) catch _ {
    // The listener's goodbye for any other reason would become part of the traffic.
    fail listener.EndReason.aborted
  }
}

// A stream can break while its task is waiting for the other caller, and so isn't reading. This
// runs until it's canceled.
fn look_out(socket: net.ConnId, attachment: Attachment) {
  // A reset that comes after a close doesn't count. It may just be the answer to a keepalive, from
  // a system that has sent everything and forgotten the socket.
  if Net.wait_for_close(socket) is :closed and Net.peek(socket) is :broken {
    break_stream(attachment.session_id, attachment.side)
  }

  _ = tasks.sleep(forever)
}

fn break_stream(id: Int, side: Side) { state.change(id, session => session.break_stream(side)) }

fn relay(edit connection: Connection, attachment: Attachment) {
  // Returning closes the socket, so it waits until the caller has taken everything. Only a broken
  // socket or a shutdown ends that wait.
  claim if succeeds {
    last Net.unacked_bytes((old connection).socket) returned 0
      or last Net.peek((old connection).socket) returned :broken
      or last waiting.is_interrupted returned true
  }

  (id, side, socket) = (attachment.session_id, attachment.side, connection.socket)
  wait_for_start(edit connection, id, side)
  peer = Streams.get(id, side.other()) else panic("a live session has two streams")
  ending = tasks.cancel_when(
    () => forward(edit connection, attachment, peer),
    () => wait_until_spent(socket, id, side),
  )
  match ending {
    :closed => Net.shutdown(peer)
    :cut_short => break_stream(id, side)
  }

  state.finish_text(id, side)
  state.change(id, session => session.finish_stream(side))

  // The other caller may still be sending to this socket.
  wait_until(id, forever, session => session.has_lost_peer(side))
  if state.read(id, session => session.is_complete()) {
    _ = delivery.finish(socket, patience: none)
    return
  }

  // What's left of the other caller's traffic comes before the reset.
  _ = delivery.wait(socket, stall_timeout, () => state.read(id, Session.is_over))
  net.reset(socket)

  // Leaving would end the session, and observers may have yet to get some of that traffic.
  wait_until(id, forever, Session.is_over)
  fail listener.EndReason.aborted
}

// Whatever the caller sends in the meantime is kept, even if its stream then closes or breaks.
fn wait_for_start(edit connection: Connection, id: Int, side: Side) {
  while state.read(id, session => session.is_awaiting_peer(side)) {
    _ = wait_unless_draining(
      edit connection,
      state.session_changed(id),
      () => not state.read(id, session => session.is_awaiting_peer(side)),
    ) catch :aborted {
      break
    }
  }

  // The stream has broken, and the other caller has a while to come for what it left.
  if state.read(id, Session.is_before_start) {
    _ = connection.peek(1)  // This fails if it left nothing.
    wait_until(id, stall_timeout, session => not session.is_before_start())
  }

  if state.read(id, session => session.phase is not :live) { fail listener.EndReason.aborted }
}

// Returns once `test` holds or the time is up. Unlike the connection's own waits, this works on a
// stream that has broken.
fn wait_until(id: Int, timeout: Duration, test: concurrent nonblocking fn(Session) -> Bool) {
  waiting.wait_until(state.session_changed(id), timeout, () => state.read(id, test))
}

// Returns once there's nobody to pass a stream's traffic on to, and none has arrived to be read.
fn wait_until_spent(socket: net.ConnId, id: Int, side: Side) {
  _ = state.session_changed(id)
    .wait_until(forever, () => state.read(id, session => session.has_lost_peer(side)))
  while Net.peek(socket) is not :quiet and tasks.sleep(10ms) is :woke {}
}

type Ending = closed | cut_short

// Reads the stream to its end. If the other one breaks first, it reads what has already arrived,
// for the observers.
fn forward(edit connection: Connection, attachment: Attachment, peer_socket: net.ConnId) -> Ending {
  // One masker, which has this session's rules, is fed each chunk that's read, once.
  claim Masker.new.calls.size <= 1
  claim before Masker.feed(masker, _, _) {
    last state.rules(session_id) returned rules
      and session_id == attachment.session_id
      and masker.rules == rules
  }

  // It remembers all of the earlier chunks, or it would miss a secret that's split between two.
  claim before Masker.feed(masker, _, _) {
    Masker.feed never called
      or (last Masker.feed(fed, _, _) returned _ and masker.stream == fed.stream)
  }

  claim before Masker.feed(_, bytes, _) {
    Connection.read_some.calls.size == Masker.feed.calls.size + 1
      and last Connection.read_some returned chunk
      and bytes == chunk
  }

  // So is one cover, which has this session's prompts. The masker's masks go on its copy.
  claim before cover_chunk(cover, session_id, side, bytes) {
    session_id == attachment.session_id
      and side == attachment.side
      and last state.rules returned rules
      and cover.history.prompts == rules.prompts
      and Connection.read_some.calls.size == cover_chunk.calls.size + 1
      and last Connection.read_some returned chunk
      and bytes == chunk
  }

  claim before cover_chunk(cover, _, _, _) {
    cover_chunk never called
      or (last cover_chunk(fed, _, _, _) returned _ and cover.history == fed.history)
  }

  claim before Masker.feed(_, _, covered) {
    cover_chunk.calls.size == Masker.feed.calls.size + 1
      and last cover_chunk returned text
      and covered == text
  }

  // What the masker returns goes to this side of this session's backlog, once, and nothing else
  // does.
  claim before state.add_text(session_id, side, size, text) {
    session_id == attachment.session_id
      and side == attachment.side
      and Masker.feed.calls.size == state.add_text.calls.size + 1
      and last Masker.feed(_, chunk, _) returned masked
      and text == masked
      and size == chunk.size
  }

  // Each chunk is sent on once, unchanged, before the next is read.
  claim before Connection.send(_, bytes) {
    Connection.read_some.calls.size == Connection.send.calls.size + 1
      and state.add_text.calls.size == Connection.read_some.calls.size
      and last Connection.read_some returned chunk
      and bytes == chunk
  }

  claim before Connection.read_some(_, _) {
    Connection.send.calls.size == Connection.read_some.calls.size
  }

  id = attachment.session_id

  // These run from the first byte even with nobody watching, since an observer may arrive in the
  // middle of a secret.
  var (masker, cover) = followers(state.rules(id))
  var peer = listener.wrap_outgoing(peer_socket, forever)
  var allowance: Int? = none  // how much more to read, once nothing can be sent on
  loop {
    invariant cover_chunk.calls.size == Connection.read_some.calls.size
    invariant Masker.feed.calls.size == Connection.read_some.calls.size
    invariant state.add_text.calls.size == Connection.read_some.calls.size
    invariant Connection.send.calls.size == Connection.read_some.calls.size

    connection.mark_idle()
    chunk = connection.read_some(max_chunk_size) catch reason {
      return if reason is :closed { :closed } else { :cut_short }
    }

    // This never waits. It comes before the write so that no answer can be shown before its
    // question, or be relayed before its prompt has been counted.
    text = masker.feed(chunk, cover_chunk(edit cover, id, attachment.side, chunk))
    state.add_text(id, attachment.side, chunk.size, text)
    {
      peer.send(chunk)
      peer.flush()
    } catch _ {
      break_stream(id, attachment.side.other())
      left = if allowance is some(size) { size - chunk.size } else { most_unread(connection) }
      if left < 0 { return :cut_short }
      allowance = left
    }
  }
}

// Nothing says how much has arrived, but it's no more than the buffers can hold. Linux sets aside
// twice the size that's reported here.
fn most_unread(connection: Connection) -> Int {
  :ok(:number(size)) =
    Sockets.get_option(connection.socket, :receive_buffer) else panic("an open socket has a buffer")
  connection.buffered_size() + 2 * size
}

// Covers a chunk that has just been read, and has yet to be sent on.
fn cover_chunk(edit cover: Cover, id: Int, side: Side, chunk: [u8]) -> List<u8> {
  claim cover.history.prompts == (old cover).history.prompts

  // It goes by how the session stands now.
  claim Cover.feed.calls.size == 1 and last Cover.feed returned fed and result == fed.text
  claim before Cover.feed(_, bytes, cues) {
    bytes == chunk
      and last state.cues(session_id, asked) returned found
      and (session_id, asked) == (id, side)
      and cues == found
  }

  // The other caller is asked exactly when a prompt has ended in the chunk.
  claim last Cover.feed returned fed and state.ask.calls.size == if fed.has_prompt { 1 } else { 0 }
  claim before state.ask(session_id, asked) { session_id == id and asked != side }

  covered = cover.feed(chunk, state.cues(id, side))
  if covered.has_prompt { state.ask(id, side.other()) }
  covered.text
}

// The rules are dropped once these have them, rather than kept for as long as the stream lasts.
fn followers(rules: Rules) -> (Masker, Cover) {
  claim result.0.rules == rules and result.0.stream == []
  claim result.1.history.prompts == rules.prompts and result.1.history.text == []

  (Masker(rules), Cover(rules.prompts))
}
