// The lines that clients send, and those that callers get back.
import ./token { Token }

pub const max_line_size = 2048

// Others see a name, so it mustn't be able to pass for a message or a label.
pub type Name = Text
  where 1 <= it.size <= 32 and it.bytes.all(byte => byte is 'a'..='z' | '0'..='9' | '-' | '_' | '.')

// A connection's first line, which says what the connection is for.
pub type Greeting = open(Name) | join(Token, Name) | stream(Token)

// The later lines on a caller's control connection.
pub type Command = ready

// What the relay tells a caller. All of them go through the caller's outbox, so they stay in order.
pub type Notice = code(Token) | paired(Name) | stream(Token) | started | gone(Name) | ended

pub table Refusal | message: Str {
  bad_line        | "that isn't a command"
  bad_token       | "that token is unknown or has been used"
  name_taken      | "that name is already in this session"
  already_ready   | "you have already said ready"
  session_over    | "the session is over"
  too_many        | "the session has as many of those as it may"
  no_such_guest   | "no guest has that number"
  not_arrived     | "that guest hasn't asked to watch yet"
  already_allowed | "you have already allowed that guest"
  full            | "the relay is full"
}

pub fn Refusal.line(self) -> Text { "error {@name}: {@message}\n" }

fn parse_name(word: [u8]) -> Name? { Name.of(try word.utf8()) }

pub fn parse_greeting(line: [u8]) -> Greeting? {
  match (try line.utf8()).words().list() {
    ["open", name] => :open(try parse_name(name))
    ["join", code, name] => :join(try Token.parse(code), try parse_name(name))
    ["stream", token] => :stream(try Token.parse(token))
    else => none
  }
}

pub fn parse_command(line: [u8]) -> Command? {
  match (try line.utf8()).words().list() {
    ["ready"] => :ready
    else => none
  }
}

pub fn Notice.line(self) -> Text {
  match self {
    :code(token) => "code {token.written()}\n"
    :paired(name) => "paired {name}\n"
    :stream(token) => "stream {token.written()}\n"
    :started => "started\n"
    :gone(name) => "gone {name}\n"
    :ended => "ended\n"
  }
}

expect parse_greeting("open ann") == :open("ann")
expect parse_greeting(each("", "open", "open ann>", "open Ann", "open a b", "join x bob")) is none
