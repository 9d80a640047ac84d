test "nobody is invited while a caller isn't reading its notices" {
  code = Token.new(1)
  var session = Session.open("ann", code)
  session.join(code, "bob")
  for number in 1..=128 {
    _ = session.take_notices(:opener)
    session.invite(:opener, "carol", Token.new(1))
    session.remove(:opener, number)
  }

  expect session.invite(:opener, "carol", Token.new(1)) fails :unread_notices
  expect session.take_notices(:joiner).size == 257
  expect session.invite(:opener, "carol", Token.new(1)) succeeds
}
