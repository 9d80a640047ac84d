test "nobody is invited while a caller isn't reading its notices" {
  code = Token.new(1)
  var session = Session.open("ann", code)
  session.join(code, "bob")
  for number in 1..=128 {
    _ = session.take_notices(:opener)
    session.invite(:opener, "carol", Token.new(1))
    session.remove(:opener, number)
  }

  expect session.invite(:opener, "carol", Token.new(1)) fails :unread_notices
  expect session.take_notices(:joiner).size == 257
  expect session.invite(:opener, "carol", Token.new(1)) succeeds
}

test "an invitation is refused for the opener's name or notices before the joiner's" {
  code = Token.new(1)
  var session = Session.open("ann", code)
  session.join(code, "bob")
  sleeper = each(Side.all)
  for side in Side.all { _ = session.take_notices(side) }
  for _ in 0..256 { session.list_watchers(sleeper) }

  expect session.invite(:joiner, "ann", Token.new(1)) fails :name_taken
  expect session.invite(:joiner, "bob", Token.new(1)) fails refusal
    and refusal == if sleeper is :opener { :unread_notices } else { :name_taken }
}

test "nothing more can begin once a caller has hung up" {
  (code, stream, ticket) = (Token.new(1), Token.new(1), Token.new(1))
  start = Cursor { piece: 0, offsets: Both { opener: 0, joiner: 0 } }
  var session = Session.open("ann", code)
  session.join(code, "bob")
  session.ready(:opener, stream)
  session.invite(:opener, "carol", ticket)
  number = session.arrive(ticket, "127.0.0.1")
  session.allow(:joiner, number, start)
  session.hang_up(:joiner)
  expect session.allow(:opener, number, start) fails :session_over
  expect session.hide(:opener) fails :session_over
  expect session.set_topic(:opener, "Late") fails :session_over
  expect session.attach_stream(stream) fails :session_over

  // The guest keeps the session from being forgotten, until it's removed.
  session.hang_up(:opener)
  expect not session.is_deserted()
  session.remove(:opener, number)
  expect session.is_deserted()
  expect session.remove(:opener, number) fails :no_such_guest
}

test "a caller who isn't reading its notices stops a show, but never a hide" {
  code = Token.new(1)
  var session = Session.open("ann", code)
  session.join(code, "bob")
  (switcher, sleeper) = (each(Side.all), each(Side.all))
  for side in Side.all { _ = session.take_notices(side) }
  for _ in 0..128 {
    session.hide(switcher)
    session.show(switcher)
    _ = session.take_notices(sleeper.other())
  }

  expect session.show(switcher) fails :not_hiding
  for side in Side.all { session.hide(side) }
  expect session.hide(switcher) fails :already_hiding
  expect session.show(switcher) fails :unread_notices
  expect session.is_hiding(switcher)
  expect session.take_notices(sleeper).size == 258
  expect session.show(switcher) succeeds
}

test "a topic is refused while either caller isn't reading its notices, and none is dropped" {
  code = Token.new(1)
  var session = Session.open("ann", code)
  session.join(code, "bob")
  (setter, sleeper) = (each(Side.all), each(Side.all))
  for side in Side.all { _ = session.take_notices(side) }
  var due = List<Notice>()
  for number in 0..256 {
    session.set_topic(setter, "Step {number}")
    due.push(:topic(session.names().of(setter), "Step {number}"))
    expect session.take_notices(sleeper.other()) == due.last_items(1)
  }

  expect session.set_topic(setter, "Refused") fails :unread_notices
  expect not session.has_notices(sleeper.other())
  expect session.take_notices(sleeper) == due
  expect session.set_topic(setter, "Accepted") succeeds
}
