// The lines that clients send, and those that callers get back.
import codec
import ./matcher { Pattern, max_pattern_size }
import ./rules { Markers }
import ./token { Token }

// The longest command has two patterns in hex.
pub const max_line_size = 4 * max_pattern_size + 64

// Others see a name, so it mustn't be able to pass for a message or a label.
pub type Name = Text
  where 1 <= it.size <= 32 and it.bytes.all(byte => byte is 'a'..='z' | '0'..='9' | '-' | '_' | '.')

// Observers get a topic unescaped, so it mustn't be able to end its line or control a terminal.
pub type TopicText = Text
  where 1 <= it.size <= 200
    and it.bytes.all(byte => byte is ' '..='~')
    and it.trim().size == it.size

// A connection's first line, which says what the connection is for.
pub type Greeting = open(Name) | join(Token, Name) | stream(Token) | watch(Token)

// The later lines on a caller's control connection.
pub type Command =
  | declare(Declaration)
  | ready
  | invite(Name)
  | allow(Int)
  | remove(Int)
  | who
  | hide
  | show
  | topic(TopicText)

pub type Declaration = secret(Pattern) | markers(Markers) | prompt(Pattern)

// What the relay tells a caller. All of them go through the caller's outbox, so they stay in order.
pub type Notice =
  | code(Token)
  | paired(Name)
  | ok
  | stream(Token)
  | started
  | ticket(Token)
  | guest(number: Int, name: Name, event: GuestEvent)
  | watchers(List<(Int, Name)>)
  | hiding(List<Name>)
  | showing
  | topic(by: Name, text: TopicText)
  | gone(Name)
  | ended

pub type GuestEvent =
  | invited(by: Name)
  | asking(from: Text)
  | allowed(by: Name)
  | watching
  | removed(by: Name)
  | left

pub table Refusal | message: Str {
  bad_line        | "that isn't a command"
  wrong_port      | "callers and observers have a port each"
  bad_token       | "that token is unknown or has been used"
  name_taken      | "that name is already in this session"
  already_ready   | "you have already said ready"
  session_over    | "the session is over"
  too_many        | "the session has as many of those as it may"
  not_paired      | "the other caller hasn't joined yet"
  caller_gone     | "nobody can watch once a caller has gone"
  unread_notices  | "a caller isn't reading its notices"
  no_such_guest   | "no guest has that number"
  not_arrived     | "that guest hasn't asked to watch yet"
  already_allowed | "you have already allowed that guest"
  already_hiding  | "you are already hiding"
  not_hiding      | "you aren't hiding"
  full            | "the relay is full"
}

pub fn Refusal.line(self) -> Text { "error {@name}: {@message}\n" }

fn parse_name(word: [u8]) -> Name? { Name.of(try word.utf8()) }

pub fn parse_greeting(line: [u8]) -> Greeting? {
  match (try line.utf8()).words().list() {
    ["open", name] => :open(try parse_name(name))
    ["join", code, name] => :join(try Token.parse(code), try parse_name(name))
    ["stream", token] => :stream(try Token.parse(token))
    ["watch", token] => :watch(try Token.parse(token))
    else => none
  }
}

pub fn parse_command(line: [u8]) -> Command? {
  if line.strip_prefix("secret ") is some(text) {
    return :declare(:secret(try parse_literal(text)))
  }

  if line.strip_prefix("prompt ") is some(text) {
    return :declare(:prompt(try parse_literal(text)))
  }

  if line.strip_prefix("topic ") is some(text) { return :topic(try TopicText.of(try text.utf8())) }

  match (try line.utf8()).words().list() {
    ["secret-hex", secret] => :declare(:secret(try parse_hex(secret)))
    ["prompt-hex", prompt] => :declare(:prompt(try parse_hex(prompt)))
    ["markers", open, close] =>
      declare_markers(try Pattern.of(open.bytes), try Pattern.of(close.bytes))
    ["markers-hex", open, close] => declare_markers(try parse_hex(open), try parse_hex(close))
    ["ready"] => :ready
    ["invite", name] => :invite(try parse_name(name))
    ["allow", number] => :allow(try number.to_int())
    ["remove", number] => :remove(try number.to_int())
    ["who"] => :who
    ["hide"] => :hide
    ["show"] => :show
    else => none
  }
}

// A stray space would make it a different text, and leave the real one unnoticed.
fn parse_literal(text: [u8]) -> Pattern? {
  if text.trim().size == text.size { Pattern.of(text) } else { none }
}

fn parse_hex(word: Str) -> Pattern? { Pattern.of(try codec.from_hex(word)) }

fn declare_markers(open: Pattern, close: Pattern) -> Command {
  :declare(:markers(Markers { open, close }))
}

pub fn Notice.line(self) -> Text {
  match self {
    :code(token) => "code {token.written()}\n"
    :paired(name) => "paired {name}\n"
    :ok => "ok\n"
    :stream(token) => "stream {token.written()}\n"
    :started => "started\n"
    :ticket(token) => "watch {token.written()}\n"
    :guest(number, name, event) => "{event.describe("{number} {name}")}\n"
    :watchers(watchers) =>
      "watchers{watchers.map(((number, name)) => " {number} {name}").join("")}\n"
    :hiding(names) => "hiding {names.join(" ")}\n"
    :showing => "showing\n"
    :topic(by, text) => "topic {by} {text}\n"
    :gone(name) => "gone {name}\n"
    :ended => "ended\n"
  }
}

fn GuestEvent.describe(self, guest: Str) -> Text {
  match self {
    :invited(by) => "invited {guest} by {by}"
    :asking(from) => "asking {guest} from {from}"
    :allowed(by) => "allowed {guest} by {by}"
    :watching => "watching {guest}"
    :removed(by) => "removed {guest} by {by}"
    :left => "left {guest}"
  }
}

expect parse_greeting("open ann") == :open("ann")
expect parse_greeting(each("", "open", "open ann>", "open Ann", "open a b", "join x bob")) is none

test "a secret is the rest of its line, taken literally" {
  expect parse_command(`secret a  b%41\n`) is some(:declare(:secret(words)))
    and words == `a  b%41\n`
  expect parse_command("secret-hex 200A") is some(:declare(:secret(bytes))) and bytes == " \n"
  expect parse_command(each("secret", "secret ", "secret a ", "secret  a", "secret-hex 2")) is none
  expect parse_command("secret {"x".repeat(2048)}") is not none
  expect parse_command("secret {"x".repeat(2049)}") is none
}

test "a prompt is written as a secret is" {
  longest = "x".repeat(2048)
  rest = each("", " ", " a  b:", " a ", "  a", " {longest}", " {longest}x", "-hex 3A20", "-hex 2")
  if parse_command("secret{rest}") is some(:declare(:secret(text))) {
    expect parse_command("prompt{rest}") == :declare(:prompt(text))
  } else {
    expect parse_command("prompt{rest}") is none
  }
}

test "a topic is 1 to 200 printable characters, with no space at either end" {
  for text in ["a", `a  b C:\logs ~`, "x".repeat(200)] {
    expect parse_command("topic {text}") is some(:topic(parsed)) and parsed == text
  }

  rest = each("", " ", "  ", " a ", "  a", "\ta", " a\tb", " a\r", " é", " {"x".repeat(201)}")
  expect parse_command("topic{rest}") is none
}

test "no other byte can be in a topic" {
  byte = u8(each(0..256))
  expect (parse_command(concat(["topic a", [byte], "b"])) is not none) == (32 <= byte <= 126)
}
