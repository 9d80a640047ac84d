const showing = Cues { is_hiding: false, prompts_heard: 0 }
const hiding = Cues { is_hiding: true, prompts_heard: 0 }

fn cover_for(prompts: [Str]) -> Cover { Cover(prompts.map(prompt => copy prompt.bytes)) }

// The text has to be covered in the same way, wherever it's split.
fn expect_covered(prompts: [Str], text: Str, expected: Str) {
  for piece_size in 1..=text.size {
    var cover = cover_for(prompts), shown = List<u8>()
    for piece in text.bytes.chunks(piece_size) { shown.extend(cover.feed(piece, showing).text) }

    expect shown == expected
  }
}

test "a prompt hides the rest of its line, but not itself or the line end" {
  expect_covered([], "PIN: 12\nok", "PIN: 12\nok")
  expect_covered(["PIN:"], "PIN PIN: 12\nok", "PIN PIN:***\nok")
  expect_covered(["PIN:"], "PIN:1\rok\r\nPIN:\r\nok", "PIN:*\rok\r\nPIN:\r\nok")
}

test "one line end finishes every prompt that's open" {
  expect_covered(["a:", "b:"], "a:1 b:2 a:3\nok", "a:*********\nok")
}

test "a prompt counts even if it's covered, or overlaps another or a line end" {
  expect_covered(["aa"], "aaab\nab", "aa**\nab")
  expect_covered(["a\na"], "a\na\na1\nok", "a\na\na*\nok")
  expect_covered([":", "x\ny"], ":x\nypw\nok", ":*\ny**\nok")
}

test "a prompt that ends with a line end hides the next line" {
  expect_covered(["PIN\n"], "PIN\n12\nok", "PIN\n**\nok")
  expect_covered(["PIN\r"], "PIN\r\n12\r\nok", "PIN\r\n**\r\nok")
}

test "prompts and line ends are followed while a caller is hiding" {
  var cover = cover_for(["PIN:"])
  expect cover.feed("\r\nPI", hiding).text == "****"
  expect cover.feed("N:1", showing).text == "N:*"
  expect cover.feed("2\n", hiding).text == "**"
  expect cover.feed("ok", showing).text == "ok"
}

test "an answer is hidden up to one line end, however many prompts came before it" {
  var cover = cover_for([])
  expect cover.feed("pw\rls\r", Cues { ..showing, prompts_heard: 2 }).text == "**\rls\r"
  expect cover.feed("\nls\r", Cues { ..showing, prompts_heard: 2 }).text == "\nls\r"
  expect cover.feed("\npw\nls", Cues { ..showing, prompts_heard: 3 }).text == "\n**\nls"
}

// A slow, plain version for one direction, in which the other caller's prompt comes at `heard_at`.
fn plain_covered(prompt: [u8], heard_at: Int, text: [u8]) -> List<u8> {
  var shown = copy text
  for start in 0..text.size {
    if start != heard_at and not text[..start].ends_with(prompt) { continue }
    for at in start..text.size {
      if text[at] == '\r' or (text[at] == '\n' and not text[..at].ends_with("\r")) { break }
      if text[at] != '\n' { shown[at] = '*' }
    }
  }

  shown
}

// Every text of that size that has only a, b, CR and LF.
fn spellings(size: Int) -> List<List<u8>> {
  List.filled_by(
    1 << (2 * size),
    bits => List.filled_by(size, at => "ab\r\n"[(bits >> (2 * at)) & 3]),
  )
}

test "a short prompt and one from the other caller cover what the plain version says, wherever they fall" {
  prompt = each(spellings(1) + spellings(2))
  for text in spellings(5) {
    for heard_at in 0..=5 {
      for piece_size in [1, 2, 5] {
        var cover = Cover([prompt]), shown = List<u8>()
        for prompts_heard, part in [text[..heard_at], text[heard_at..]] {
          for piece in part.chunks(piece_size) {
            shown.extend(cover.feed(piece, Cues { ..showing, prompts_heard }).text)
          }
        }

        expect shown == plain_covered(prompt, heard_at, text)
      }
    }
  }
}
