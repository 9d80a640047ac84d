// relay --callers HOST:PORT --observers HOST:PORT
//
// Relays bytes between two callers, and shows a masked copy to the observers that both allow.
// README.md describes the protocol.

import addr
import cli
import cores
import net
import tasks
import server/listener
import ./backlog { Backlog }
import ./control
import ./guests { Guests }
import ./proofs/privacy
import ./session { Session }
import ./state { Shared }
import ./stream { SocketTable, Streams }
import ./talk { Audience }

// Each of these has one way in, whose claims say what it may do.
claim never uses Guests.allow except [state.allow]
claim never uses state.allow except [control.obey]
claim never uses Session.show except [control.obey]
claim never uses Session.take_notices except [control.take_notices]
claim never uses control.take_notices except [control.serve]
claim never uses Backlog.add except [state.add_text, Backlog.finish]
claim never uses state.add_text except [stream.forward]
claim never uses Session.rules except [state.rules]
claim never uses state.rules except [stream.forward]
claim never uses state.count_prompt except [stream.cover_chunk]
claim never uses Backlog.read except [state.State.news]
claim never uses Session.banner except [state.State.news]
claim never uses Session.set_topic except [control.obey]

data Options is cli.Cli {
  callers: net.Address,    // where the two callers of a session connect
  observers: net.Address,  // where their guests connect
}

// The exit code is 2 for a bad option, and 1 for any other failure.
fn main() {
  options = cli.read<Options>("relay")
  if may_share_port(options.callers, options.observers) {
    fail cli.invalid("relay", "--callers and --observers each need a port of their own")
  }

  // Observers have a thread and a listener of their own, so that they can't take the callers' time
  // or their connections.
  with Shared = state.new() {
    cores.each(2, core => {
      with Streams = SocketTable() {
        if core == 0 {
          listen(options.callers, :callers)
        } else {
          listen(options.observers, :observers)
        }
      }
    })
  }
}

// Two threads can listen at one address without an error, and each then gets half of its clients.
fn may_share_port(first: net.Address, second: net.Address) -> Bool {
  if first.port != second.port or first.port.number() == 0 { return false }
  one = only_interface(first.host) else return true
  other = only_interface(second.host) else return true
  one == other
}

// Returns none for a name, which could mean any interface, or for an address that means them all.
fn only_interface(host: Str) -> addr.Addr? {
  address = (try addr.parse(host)).unmapped()
  if address.scope() is :unspecified { none } else { address }
}

fn listen(address: net.Address, audience: Audience) {
  has_listened = listener.serve(
    address.host,
    address.port,
    talk.options,
    port => Console.line("listening for {audience} on {address.line_with_port(port)}"),
    connection => talk.handle_connection(edit connection, audience),
    talk.send_goodbye,
  )
  if not has_listened { tasks.quit(1) }
}
