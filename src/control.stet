// A caller's control connection, which carries commands and notices but none of the traffic.
import server/config
import server/listener
import ./protocol { Command, Name, Refusal, max_line_size }
import ./side { Side }
import ./state
import ./token { Token }

// However the connection ends, even in a panic, its Seat is dropped, and that runs the cleanup.
unique type Seat { session_id: Int, side: Side } cleanup hang_up(session_id, side)

fn hang_up(session_id: Int, side: Side) {
  state.change(session_id, session => session.hang_up(side))
}

pub fn open(edit connection: listener.Connection, name: Name) {
  if not config.has_memory_for_growth() { fail Refusal.full }
  serve(edit connection, Seat { session_id: state.open_session(name), side: :opener })
}

pub fn join(edit connection: listener.Connection, code: Token, name: Name) {
  state.enter(code, session => session.join(code, name))
  serve(edit connection, Seat { session_id: code.session_id, side: :joiner })
}

fn serve(edit connection: listener.Connection, seat: Seat) {
  connection.idle_timeout = forever  // A caller may only listen. TCP keepalive drops a dead one.
  loop {
    notices = state.change(seat.session_id, session => session.take_notices(seat.side))
    connection.send(notices.map(notice => notice.line()).join(""))
    if notices.any(notice => notice is :ended) { return }

    connection.mark_idle()
    line = connection.read_line_or(
      max_line_size,
      state.session_changed(seat.session_id),
      () => state.read(seat.session_id, session => session.has_notices(seat.side)),
    ) else continue
    command = protocol.parse_command(line)
    obey(seat, command) catch refusal {
      // A caller that sent several lines at once would go on to `ready` without this secret.
      may_be_secret = command is none | some(:declare(_))
      is_ready = state.read(seat.session_id, session => session.is_ready(seat.side))
      if may_be_secret and not is_ready { fail refusal }
      connection.send(refusal.line())
    }
  }
}

fn obey(seat: Seat, command: Command?) fails Refusal {
  id = seat.session_id
  match command else fail Refusal.bad_line {
    :declare(declaration) => state.change(id, session => session.declare(seat.side, declaration))
    :ready => state.change(id, session => session.ready(seat.side, Token.new(id)))
    :invite(name) => state.change(id, session => session.invite(seat.side, name, Token.new(id)))
    :allow(number) => state.allow(id, seat.side, number)
    :remove(number) => state.change(id, session => session.remove(seat.side, number))
    :who => state.change(id, session => session.list_watchers(seat.side))
  }
}
