// A client reads only after a pause, once its session has ended. behind.stet runs these checks with
// pauses of seconds, and slow/pauses.stet with pauses of minutes.
import tasks
import ./clients { Ports, long_line, start_call }

pub fn observer_pauses(ports: Ports, pause: Duration, is_removed: Bool, presses_enter: Bool) {
  var call = start_call(ports, [])
  var carol = call.pair.admit("carol", 1)
  lines = call.pass_lines(2000)
  _ = tasks.sleep(500ms)
  if is_removed {
    call.pair.ann.say("remove 1")
  } else {
    call.set_last_topic()
    call.close_streams()
  }

  _ = tasks.sleep(pause)
  if presses_enter { carol.say("") }
  last_lines = if is_removed { "removed\n" } else { "topic ann Last\nended\n" }
  if carol.read_rest() != ("{lines}{last_lines}", :closed) {
    panic("an observer lost the end of her copy")
  }
}

pub fn caller_pauses(ports: Ports, pause: Duration) {
  var call = start_call(ports, [])
  Net.shutdown(call.bob_stream.socket)
  call.send_lines(2500)
  Net.shutdown(call.ann_stream.socket)
  _ = call.pair.ann.wait_for("ended")
  _ = call.pair.bob.wait_for("ended")
  _ = tasks.sleep(pause)
  if call.bob_stream.read_rest() != (long_line.repeat(2500), :closed) {
    panic("a caller who paused lost the end of the traffic")
  }
}
