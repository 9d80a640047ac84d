// Moves one stream's traffic. Each chunk is masked for the observers, and then written straight to
// the other caller's socket, so only that caller can hold it up.
part of stream

const max_chunk_size = 16 << 10

type Ending = closed | cut_short

// Reads the stream to its end. If the other one breaks first, it reads what has already arrived,
// for the observers.
fn forward(edit connection: Connection, attachment: Attachment, peer_socket: net.ConnId) -> Ending {
  // Every chunk takes one route, which has this session's rules, and nothing goes around it.
  claim Masker.new.calls.size <= 1
  claim never uses Connection.read_some except [Route.forward_chunk]
  claim never uses cover_chunk except [Route.forward_chunk]
  claim never uses Masker.feed except [Route.forward_chunk]
  claim never uses state.add_text except [Route.forward_chunk]
  claim never uses Connection.send except [Route.forward_chunk]
  claim before Route.forward_chunk(route, _, sender) {
    (sender.session_id, sender.side) == (attachment.session_id, attachment.side)
      and last state.rules(session_id) returned rules
      and session_id == attachment.session_id
      and route.masker.rules == rules
      and route.cover.history.prompts == rules.prompts
  }

  // It remembers all of the earlier chunks, or it would miss a secret that's split between two.
  claim before Route.forward_chunk(route, _, _) {
    Route.forward_chunk never called
      or (last Route.forward_chunk(used, _, _) returned _
        and route.masker.stream == used.masker.stream
        and route.cover.history == used.cover.history)
  }

  var route = Route(state.rules(attachment.session_id), peer_socket)
  {
    while route.forward_chunk(edit connection, attachment).is_sent {}
    route.drain(edit connection, attachment)
  } catch reason {
    if reason is :closed { return :closed }
  }

  :cut_short
}

// The way from a stream to the observers and the other caller. The masker and the cover run from
// the first byte even with nobody watching, since an observer may arrive in the middle of a secret.
type Route { masker: Masker, cover: Cover, peer: Connection }

// The rules are dropped once this has them, rather than kept for as long as the stream lasts.
fn Route.new(rules: Rules, peer_socket: net.ConnId) -> Route {
  claim result.masker.rules == rules and result.masker.stream == []
  claim result.cover.history.prompts == rules.prompts and result.cover.history.text == []

  Route {
    masker: Masker(rules),
    cover: Cover(rules.prompts),
    peer: listener.wrap_outgoing(peer_socket, forever),
  }
}

data Forwarded { size: Int, is_sent: Bool }

// Fails only if the read does. A write that fails means that the other stream has broken.
fn Route.forward_chunk(
  edit self,
  edit connection: Connection,
  attachment: Attachment,
) -> Forwarded {
  // One chunk is read, and it takes each of the steps below once.
  claim Connection.read_some.calls.size == 1
  claim succeeds == (last Connection.read_some returned _)
  claim if succeeds { Connection.send.calls.size == 1 }

  // The route's own cover has it first.
  claim before cover_chunk(cover, session_id, side, bytes) {
    cover_chunk never called
      and (session_id, side) == (attachment.session_id, attachment.side)
      and cover.history == (old self).cover.history
      and last Connection.read_some returned chunk
      and bytes == chunk
  }

  // The masks of the route's own masker go on the cover's copy.
  claim before Masker.feed(masker, bytes, covered) {
    Masker.feed never called
      and masker.rules == (old self).masker.rules
      and masker.stream == (old self).masker.stream
      and last Connection.read_some returned chunk
      and bytes == chunk
      and last cover_chunk returned text
      and covered == text
  }

  // Both are kept as the chunk left them.
  claim if succeeds {
    last cover_chunk(cover_fed, _, _, _) returned _
      and @cover.history == cover_fed.history
      and last Masker.feed(masker_fed, _, _) returned _
      and @masker.stream == masker_fed.stream
  }

  claim @masker.rules == (old self).masker.rules
  claim @cover.history.prompts == (old self).cover.history.prompts

  // What the masker returns goes to this side of this session's backlog, and nothing else does.
  claim before state.add_text(session_id, side, size, text) {
    state.add_text never called
      and (session_id, side) == (attachment.session_id, attachment.side)
      and last Masker.feed(_, chunk, _) returned masked
      and text == masked
      and size == chunk.size
  }

  // Then the chunk is sent on, unchanged.
  claim before Connection.send(_, bytes) {
    Connection.send never called
      and state.add_text called
      and last Connection.read_some returned chunk
      and bytes == chunk
  }

  (id, side) = (attachment.session_id, attachment.side)
  connection.mark_idle()
  chunk = connection.read_some(max_chunk_size)

  // This never waits. It comes before the write so that no answer can be shown before its prompt,
  // or be relayed before that has been counted.
  text = @masker.feed(chunk, cover_chunk(edit @cover, id, side, chunk))
  state.add_text(id, side, chunk.size, text)
  {
    @peer.send(chunk)
    @peer.flush()
  } catch _ {
    break_stream(id, side.other())
    return Forwarded { size: chunk.size, is_sent: false }
  }

  Forwarded { size: chunk.size, is_sent: true }
}

// Once the other stream has broken, only observers get the chunks. They're owed what had arrived by
// then, so a caller who keeps sending is cut off after that much.
fn Route.drain(edit self, edit connection: Connection, attachment: Attachment) {
  var left = most_unread(connection)
  while left >= 0 { left -= @forward_chunk(edit connection, attachment).size }
}

// Returns once there's nobody to pass a stream's traffic on to, and none has arrived to be read.
// `forward` would wait for more, so this runs beside it and cancels it.
fn wait_until_drained(socket: net.ConnId, id: Int, side: Side) {
  _ = state.session_changed(id)
    .wait_until(forever, () => state.read(id, session => session.has_lost_peer(side)))
  while Net.peek(socket) is not :quiet and tasks.sleep(10ms) is :woke {}
}

// Nothing says how much has arrived, but it's no more than the buffers can hold. Linux sets aside
// twice the size that's reported here.
fn most_unread(connection: Connection) -> Int {
  :ok(:number(size)) =
    Sockets.get_option(connection.socket, :receive_buffer) else panic("an open socket has a buffer")
  connection.buffered_size() + 2 * size
}

// Covers a chunk that has just been read, and has yet to be sent on.
fn cover_chunk(edit cover: Cover, id: Int, side: Side, chunk: [u8]) -> List<u8> {
  claim cover.history.prompts == (old cover).history.prompts

  // It goes by how the session stands now.
  claim Cover.feed.calls.size == 1 and last Cover.feed returned fed and result == fed.text
  claim before Cover.feed(_, bytes, cues) {
    bytes == chunk
      and last state.cues(session_id, sender) returned found
      and (session_id, sender) == (id, side)
      and cues == found
  }

  // A prompt is counted for the other caller exactly when one has ended in the chunk.
  claim last Cover.feed returned fed
    and state.count_prompt.calls.size == if fed.has_prompt { 1 } else { 0 }
  claim before state.count_prompt(session_id, hearer) { session_id == id and hearer != side }

  covered = cover.feed(chunk, state.cues(id, side))
  if covered.has_prompt { state.count_prompt(id, side.other()) }
  covered.text
}
