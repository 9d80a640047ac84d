// Writes what an observer reads. Each line of traffic begins with its sender's name and `>`, and no
// notice does, so a caller can forge neither. A label is written only where a line or a turn
// begins, so the transcript doesn't show how the bytes were split.
import ./backlog { Span }
import ./protocol { Name }
import ./side { Both, Side }

// Every other byte is escaped, so that a caller can't send commands to an observer's terminal.
const plain_bytes = ascii_set_where(c => c is '\t' | ' '..='~' and c != '\\')

pub type Transcript {
  names: Both<Name>,
  unfinished_line: Side? = none,  // whose line the output is in the middle of
}

pub fn Transcript.new(names: Both<Name>) -> Transcript { Transcript { names } }

pub fn Transcript.spans(edit self, spans: [Span]) -> List<u8> {
  var out = List<u8>()
  for span in spans {
    match span.content {
      :shown(text) => @add_text(span.side, text, edit out)
      :skipped(size) =>
        out.extend(@notice("skipped {@names.of(span.side)} {size} from {span.offset}"))
    }
  }

  out
}

pub fn Transcript.notice(edit self, text: Str) -> Text { "{@break_line()}{text}\n" }

// A backslash marks a line's end that its sender didn't write.
fn Transcript.break_line(edit self) -> Text {
  if @unfinished_line.take() is none { "" } else { "\\\n" }
}

fn Transcript.add_text(edit self, side: Side, text: [u8], edit out: List<u8>) {
  var at = 0
  while at < text.size {
    if @unfinished_line != side {
      out.extend(@break_line())
      out.extend(@names.of(side))
      out.extend("> ")
      @unfinished_line = side
    }

    end = text.skip(at, plain_bytes)
    out.extend(text[at..end])
    byte = text.get(end) else return
    add_special(byte, edit out)
    if byte == '\n' { @unfinished_line = none }
    at = end + 1
  }
}

fn add_special(byte: u8, edit out: List<u8>) {
  digits = "0123456789abcdef"
  match byte {
    '\n' => out.push('\n')
    '\r' => out.extend(`\r`)
    '\\' => out.extend(`\\`)
    else => out.extend(['\\', 'x', digits[byte >> 4], digits[byte & 15]])
  }
}
