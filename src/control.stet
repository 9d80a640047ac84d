// A caller's control connection, which carries commands and notices but none of the traffic.
import server/config
import server/listener
import ./delivery
import ./protocol { Command, Name, Notice, Refusal, max_line_size }
import ./session { Session }
import ./side { Side }
import ./state
import ./token { Token }

// How long a caller may take none of its notices.
pub const notice_timeout = 1m

// However the connection ends, even in a panic, its Seat is dropped, and that runs the cleanup.
unique type Seat { session_id: Int, side: Side } cleanup hang_up(session_id, side)

fn hang_up(session_id: Int, side: Side) {
  state.change(session_id, session => session.hang_up(side))
}

pub fn open(edit connection: listener.Connection, name: Name) {
  claim before state.open_session(_) { last config.has_memory_for_growth returned true }

  if not config.has_memory_for_growth() { fail Refusal.full }
  serve(edit connection, Seat { session_id: state.open_session(name), side: :opener })
}

pub fn join(edit connection: listener.Connection, code: Token, name: Name) {
  state.enter(code, session => session.join(code, name))
  serve(edit connection, Seat { session_id: code.session_id, side: :joiner })
}

fn serve(edit connection: listener.Connection, seat: Seat) {
  // Whatever it takes from the outbox is sent, unless the connection ends in a failure.
  claim before take_notices(_) { take_notices never called or has_sent_notices() }
  claim if succeeds { has_sent_notices() }

  connection.idle_timeout = forever  // A caller may only listen. TCP keepalive drops a dead one.
  loop {
    notices = take_notices(seat)
    send_notices(edit connection, notices)
    if notices.any(notice => notice is :ended) {
      connection.flush()
      _ = delivery.finish(connection.socket, notice_timeout)
      return
    }

    connection.mark_idle()
    line = connection.read_line_or(
      max_line_size,
      state.session_changed(seat.session_id),
      () => state.read(seat.session_id, session => session.has_notices(seat.side)),
    ) else continue
    command = protocol.parse_command(line)
    obey(seat, command) catch refusal {
      // A caller that sent several lines at once would go on to `ready` without this secret.
      may_be_secret = command is none | some(:declare(_))
      is_ready = state.read(seat.session_id, session => session.is_ready(seat.side))
      if may_be_secret and not is_ready { fail refusal }
      connection.send(refusal.line())
    }
  }
}

spec fn has_sent_notices() -> Bool {
  last take_notices returned taken and last send_notices(_, sent) returned _ and sent == taken
}

fn take_notices(seat: Seat) -> List<Notice> {
  claim before Session.take_notices(_, side) { side == seat.side }
  claim state.change.calls.size == 1
  claim last Session.take_notices returned taken and taken == result

  state.change(seat.session_id, session => session.take_notices(seat.side))
}

fn send_notices(edit connection: listener.Connection, notices: [Notice]) {
  connection.send(notices.map(notice => notice.line()).join(""))
}

fn obey(seat: Seat, command: Command?) fails Refusal {
  // A caller consents only for itself, and only to the guest that it named.
  claim before state.allow(session_id, side, number) {
    session_id == seat.session_id and side == seat.side and command == :allow(number)
  }

  claim before Session.declare(_, side, declaration) {
    side == seat.side and command == :declare(declaration)
  }

  // A `remove` that isn't refused has removed the guest that it named.
  claim if succeeds and command is some(:remove(number)) {
    last Session.remove(_, _, removed) returned _ and removed == number
  }

  // A caller's switch goes off only for its own `show`, and a `hide` that isn't refused turns it
  // on.
  claim before Session.show(_, side) { side == seat.side and command == :show }
  claim before Session.hide(_, side) { side == seat.side and command == :hide }
  claim if succeeds and command == :hide { last Session.hide returned _ }

  // A topic is set in its caller's own name, as it was typed, unless it's refused.
  claim before Session.set_topic(_, side, text) { side == seat.side and command == :topic(text) }
  claim if succeeds and command is some(:topic(_)) { last Session.set_topic returned _ }

  id = seat.session_id
  match command else fail Refusal.bad_line {
    :declare(declaration) => state.change(id, session => session.declare(seat.side, declaration))
    :ready => state.change(id, session => session.ready(seat.side, Token.new(id)))
    :invite(name) => state.change(id, session => session.invite(seat.side, name, Token.new(id)))
    :allow(number) => state.allow(id, seat.side, number)
    :remove(number) => state.change(id, session => session.remove(seat.side, number))
    :who => state.change(id, session => session.list_watchers(seat.side))
    :hide => state.change(id, session => session.hide(seat.side))
    :show => state.change(id, session => session.show(seat.side))
    :topic(text) => state.set_topic(id, seat.side, text)
  }
}
