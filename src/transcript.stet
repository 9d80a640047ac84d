// Writes what an observer reads. Each line of traffic begins with its sender's name and `>`, and no
// notice does, so a caller can forge neither. A label is written only where a line or a turn
// begins, so the transcript doesn't show how the bytes were split.
import ./backlog { Span }
import ./protocol { Name }
import ./side { Both, Side }

// Every other byte is escaped, so that a caller can't send commands to an observer's terminal.
const plain_bytes = ascii_set_where(c => c is '\t' | ' '..='~' and c != '\\')

// Labels and escapes can make text 35 times as long, so it's written in parts of about this size.
const part_size = 32 << 10

// A part may end with a label and an escape, or with a notice, that's past that size.
const max_overshoot = 128

pub type Transcript {
  names: Both<Name>,
  unfinished_line: Side? = none,  // whose line the output is in the middle of
}

pub fn Transcript.new(names: Both<Name>) -> Transcript { Transcript { names } }

// Writes the next part of `spans`, and removes what it wrote from them. Returns none once they're
// all written.
pub fn Transcript.next_part(edit self, edit spans: List<Span>) -> List<u8>? {
  claim (result is none) == (old spans).is_empty()
  claim if result is some(part) { part.size <= part_size + max_overshoot }

  if spans.is_empty() { return none }
  var out = List<u8>(), done: Size = 0
  while done < spans.size and out.size < part_size {
    edit span = spans[done]
    match edit span.content {
      :shown(text) => {
        size = @add_text(span.side, text, edit out)
        if size < text.size {
          text.remove_range(0, size)
          span.offset += size
          break
        }
      }
      :skipped(size) =>
        out.extend(@notice("skipped {@names.of(span.side)} {size} from {span.offset}"))
    }

    done += 1
  }

  spans.remove_range(0, done)
  out
}

pub fn Transcript.notice(edit self, text: Str) -> Text { "{@break_line()}{text}\n" }

// A backslash marks a line's end that its sender didn't write.
fn Transcript.break_line(edit self) -> Text {
  if @unfinished_line.take() is none { "" } else { "\\\n" }
}

// Stops once `out` is a whole part, and returns how much of the text it added.
fn Transcript.add_text(edit self, side: Side, text: [u8], edit out: List<u8>) -> Size {
  claim out.size <= max(old out.size, part_size + max_overshoot)

  var at: Size = 0
  while at < text.size and out.size < part_size {
    limit = min(text.size, at + part_size - out.size)
    if @unfinished_line != side {
      out.extend(@break_line())
      out.extend(@names.of(side))
      out.extend("> ")
      @unfinished_line = side
    }

    end = text[..limit].skip(at, plain_bytes)
    out.extend(text[at..end])
    if end == limit { return end }
    add_special(text[end], edit out)
    if text[end] == '\n' { @unfinished_line = none }
    at = end + 1
  }

  at
}

fn add_special(byte: u8, edit out: List<u8>) {
  digits = "0123456789abcdef"
  match byte {
    '\n' => out.push('\n')
    '\r' => out.extend(`\r`)
    '\\' => out.extend(`\\`)
    else => out.extend(['\\', 'x', digits[byte >> 4], digits[byte & 15]])
  }
}
