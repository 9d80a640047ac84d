const start = Cursor { piece: 0, offsets: Both { opener: 0, joiner: 0 } }

fn Guests.bring(edit self, name: Name) -> Int {
  token = Token.new(1)
  number = @invite(name, token)
  expect @arrive(token) == number
  expect @arrive(token) fails :bad_token
  number
}

test "a guest watches only once each caller has allowed it" {
  var guests = Guests()
  number = guests.bring("carol")
  first = each(Side.all)
  guests.allow(number, first, start)
  expect guests.allow(number, first, start) fails :already_allowed
  expect guests.watchers() == []
  guests.allow(number, first.other(), start)
  expect guests.watchers() == [(1, "carol")]
}

test "consent can't be given ahead, and doesn't pass to a guest of the same name" {
  var guests = Guests()
  expect guests.allow(guests.invite("dave", Token.new(1)), :opener, start) fails :not_arrived

  earlier = guests.bring("carol")
  guests.allow(earlier, :opener, start)
  expect guests.invite("carol", Token.new(1)) fails :name_taken
  expect guests.remove(earlier) == "carol"

  later = guests.bring("carol")
  expect guests.allow(earlier, :joiner, start) fails :no_such_guest
  guests.allow(later, :joiner, start)
  expect guests.watchers() == []
}

test "there's room for 32 guests at a time" {
  var guests = Guests()
  for i in 0..32 { _ = guests.bring("g{i}") }
  expect guests.invite("extra", Token.new(1)) fails :too_many
  _ = guests.remove(5)
  expect guests.bring("extra") == 33
}
