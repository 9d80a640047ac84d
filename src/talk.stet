// Reads a connection's first line, and hands the connection to the module for its role.
import net
import tasks
import server/listener
import ./control
import ./observer
import ./protocol { Refusal, max_line_size }
import ./stream

pub type Audience = callers | observers

// One connection, such as a stalled observer's, may be all that keeps a session and its backlog of
// up to 1.5 MiB. Two streams may keep that and two maskers, of up to 700 KiB each with their
// covers. Rules and unsent text add a little, and the worst mix takes about 58% of the memory
// limit. If a listener let in more than fit, stalled observers would be cut off, and then live
// streams reset.
pub const options: listener.Options = listener.Options {
  write_timeout: control.notice_timeout,
  shutdown_timeout: 4s,
  memory_per_connection: 1536 << 10,
  limits: tasks.Limits { cpu: :per_slice(10s), memory: 8 << 20 },
}

pub fn handle_connection(edit connection: listener.Connection, audience: Audience) {
  serve_role(edit connection, audience) catch Refusal(refusal) { connection.send(refusal.line()) }
}

fn serve_role(edit connection: listener.Connection, audience: Audience) {
  connection.mark_idle()
  line = connection.read_line(max_line_size)
  greeting = protocol.parse_greeting(line) else fail Refusal.bad_line
  if (greeting is :watch(_)) != (audience is :observers) { fail Refusal.wrong_port }
  match greeting {
    :open(name) => control.open(edit connection, name)
    :join(code, name) => control.join(edit connection, code, name)
    :stream(token) => stream.serve(edit connection, token)
    :watch(ticket) => observer.serve(edit connection, ticket)
  }
}

// The listener calls this whenever a connection ends, unless handle_connection returned normally.
pub fn send_goodbye(socket: net.Conn, reason: listener.EndReason) {
  match reason {
    :full => _ = Net.write(socket, Refusal.full.line())
    :too_long => _ = Net.write(socket, Refusal.bad_line.line())
    :draining | :idle | :stopped(_) | :closed | :aborted => {}
  }
}
