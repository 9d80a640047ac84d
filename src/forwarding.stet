// Moves one stream's traffic. Each chunk is masked for the observers, and then written straight to
// the other caller's socket, so only that caller can hold it up.
part of stream

const max_chunk_size = 16 << 10

type Ending = closed | cut_short

// Reads the stream to its end. If the other one breaks first, it reads what has already arrived,
// for the observers.
fn forward(edit connection: Connection, attachment: Attachment, peer_socket: net.ConnId) -> Ending {
  // One masker, which has this session's rules, is fed each chunk that's read, once.
  claim Masker.new.calls.size <= 1
  claim before Masker.feed(masker, _, _) {
    last state.rules(session_id) returned rules
      and session_id == attachment.session_id
      and masker.rules == rules
  }

  // It remembers all of the earlier chunks, or it would miss a secret that's split between two.
  claim before Masker.feed(masker, _, _) {
    Masker.feed never called
      or (last Masker.feed(fed, _, _) returned _ and masker.stream == fed.stream)
  }

  claim before Masker.feed(_, bytes, _) {
    Connection.read_some.calls.size == Masker.feed.calls.size + 1
      and last Connection.read_some returned chunk
      and bytes == chunk
  }

  // So is one cover, which has this session's prompts. The masker's masks go on its copy.
  claim before cover_chunk(cover, session_id, side, bytes) {
    session_id == attachment.session_id
      and side == attachment.side
      and last state.rules returned rules
      and cover.history.prompts == rules.prompts
      and Connection.read_some.calls.size == cover_chunk.calls.size + 1
      and last Connection.read_some returned chunk
      and bytes == chunk
  }

  claim before cover_chunk(cover, _, _, _) {
    cover_chunk never called
      or (last cover_chunk(fed, _, _, _) returned _ and cover.history == fed.history)
  }

  claim before Masker.feed(_, _, covered) {
    cover_chunk.calls.size == Masker.feed.calls.size + 1
      and last cover_chunk returned text
      and covered == text
  }

  // What the masker returns goes to this side of this session's backlog, once, and nothing else
  // does.
  claim before state.add_text(session_id, side, size, text) {
    session_id == attachment.session_id
      and side == attachment.side
      and Masker.feed.calls.size == state.add_text.calls.size + 1
      and last Masker.feed(_, chunk, _) returned masked
      and text == masked
      and size == chunk.size
  }

  // Each chunk is sent on once, unchanged, before the next is read.
  claim before Connection.send(_, bytes) {
    Connection.read_some.calls.size == Connection.send.calls.size + 1
      and state.add_text.calls.size == Connection.read_some.calls.size
      and last Connection.read_some returned chunk
      and bytes == chunk
  }

  claim before Connection.read_some(_, _) {
    Connection.send.calls.size == Connection.read_some.calls.size
  }

  id = attachment.session_id

  // These run from the first byte even with nobody watching, since an observer may arrive in the
  // middle of a secret.
  var (masker, cover) = followers(state.rules(id))
  var peer = listener.wrap_outgoing(peer_socket, forever)
  var allowance: Int? = none  // how much more to read, once nothing can be sent on
  loop {
    invariant cover_chunk.calls.size == Connection.read_some.calls.size
    invariant Masker.feed.calls.size == Connection.read_some.calls.size
    invariant state.add_text.calls.size == Connection.read_some.calls.size
    invariant Connection.send.calls.size == Connection.read_some.calls.size

    connection.mark_idle()
    chunk = connection.read_some(max_chunk_size) catch reason {
      return if reason is :closed { :closed } else { :cut_short }
    }

    // This never waits. It comes before the write so that no answer can be shown before its
    // question, or be relayed before its prompt has been counted.
    text = masker.feed(chunk, cover_chunk(edit cover, id, attachment.side, chunk))
    state.add_text(id, attachment.side, chunk.size, text)
    {
      peer.send(chunk)
      peer.flush()
    } catch _ {
      break_stream(id, attachment.side.other())
      left = if allowance is some(size) { size - chunk.size } else { most_unread(connection) }
      if left < 0 { return :cut_short }
      allowance = left
    }
  }
}

// Returns once there's nobody to pass a stream's traffic on to, and none has arrived to be read.
// `forward` would wait for more, so this runs beside it and cancels it.
fn wait_until_drained(socket: net.ConnId, id: Int, side: Side) {
  _ = state.session_changed(id)
    .wait_until(forever, () => state.read(id, session => session.has_lost_peer(side)))
  while Net.peek(socket) is not :quiet and tasks.sleep(10ms) is :woke {}
}

// Nothing says how much has arrived, but it's no more than the buffers can hold. Linux sets aside
// twice the size that's reported here.
fn most_unread(connection: Connection) -> Int {
  :ok(:number(size)) =
    Sockets.get_option(connection.socket, :receive_buffer) else panic("an open socket has a buffer")
  connection.buffered_size() + 2 * size
}

// Covers a chunk that has just been read, and has yet to be sent on.
fn cover_chunk(edit cover: Cover, id: Int, side: Side, chunk: [u8]) -> List<u8> {
  claim cover.history.prompts == (old cover).history.prompts

  // It goes by how the session stands now.
  claim Cover.feed.calls.size == 1 and last Cover.feed returned fed and result == fed.text
  claim before Cover.feed(_, bytes, cues) {
    bytes == chunk
      and last state.cues(session_id, asked) returned found
      and (session_id, asked) == (id, side)
      and cues == found
  }

  // The other caller is asked exactly when a prompt has ended in the chunk.
  claim last Cover.feed returned fed and state.ask.calls.size == if fed.has_prompt { 1 } else { 0 }
  claim before state.ask(session_id, asked) { session_id == id and asked != side }

  covered = cover.feed(chunk, state.cues(id, side))
  if covered.has_prompt { state.ask(id, side.other()) }
  covered.text
}

// The rules are dropped once these have them, rather than kept for as long as the stream lasts.
fn followers(rules: Rules) -> (Masker, Cover) {
  claim result.0.rules == rules and result.0.stream == []
  claim result.1.history.prompts == rules.prompts and result.1.history.text == []

  (Masker(rules), Cover(rules.prompts))
}
