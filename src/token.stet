// A token lets one connection into one session. It's written as the session's number, a hyphen and
// 16 random bytes in hex.
import codec
import sha256

pub type Token { pub readonly session_id: Int, key: List<u8> }

const key_size = 16

pub fn Token.new(session_id: Int) -> Token { Token { session_id, key: Random.bytes(key_size) } }

pub fn Token.parse(text: [u8]) -> Token? {
  (number, key) = text.cut('-')
  Token { session_id: try number.to_int(), key: try codec.from_hex(try key) }
}

// This isn't `Shown`, so that a token can't reach the log by accident.
pub fn Token.written(self) -> Text { "{@session_id}-{codec.hex(@key)}" }

pub fn Token.matches(self, other: Token) -> Bool {
  @session_id == other.session_id and sha256.constant_time_eq(@key, other.key)
}

test "a token matches its written form, and no other token" {
  token = Token.new(7)
  expect Token.parse(token.written()) is some(parsed) and parsed.matches(token)
  expect not Token.new(7).matches(token)
  expect Token.parse("7-") is some(empty) and not empty.matches(token)
}
