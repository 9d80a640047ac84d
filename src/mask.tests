fn secrets(words: [Str]) -> Rules { Rules { secrets: words.map(word => copy word.bytes) } }

fn markers(pairs: [(Str, Str)]) -> Rules {
  Rules {
    markers: pairs.map(((open, close)) => Markers {
      open: copy open.bytes,
      close: copy close.bytes,
    }),
  }
}

// What each piece releases.
fn released(rules: Rules, pieces: [Str]) -> List<Text> {
  var masker = Masker(rules), texts = List<Text>()
  for piece in pieces { texts.push(masker.feed(piece, piece.bytes).utf8_lossy()) }
  texts
}

fn masked(rules: Rules, text: Str) -> Text { released(rules, [text])[0] }

expect masked(Rules {}, "no rules") == "no rules"
expect masked(secrets(["hunter2"]), "pw hunter2 hunter3.") == "pw ******* hunter3."

test "overlapping secrets are all hidden in full" {
  expect masked(secrets(["abcd", "cdef"]), "-abcdef-") == "-******-"
  expect masked(secrets(["bc", "abcd"]), "-abcd-abc-") == "-****-a**-"
  expect masked(secrets(["aba"]), "-ababa-") == "-*****-"
}

test "bytes are held only while they might begin a secret" {
  expect released(secrets(["hunter2"]), ["a hun", "ter", "2 h", "u", "g"])
    == ["a ", "", "******* ", "", "hug"]
}

test "private text is hidden with its closing marker, and nothing is held for a marker" {
  expect released(markers([("<<", ">>")]), ["a<", "<pw>", ">b>>", "<<never closed"])
    == ["a<", "<***", "*b>>", "<<************"]
}

test "markers don't nest, and each pair is followed by itself" {
  expect masked(markers([("(", ")")]), "(a(b)c)") == "(****c)"
  expect masked(markers([("(", ")"), ("[", "]")]), "(a[b)c]d") == "(******d"
}

test "markers that share bytes" {
  expect masked(markers([("/*", "*/")]), "/*/ab*/c") == "/******c"
  expect masked(markers([("\nPIN ", "\n")]), "\nPIN 1\nPIN 2\nok") == "\nPIN **PIN **ok"
  expect masked(markers([("%%", "%%")]), "%%a%%%5 %%b%%c") == "%%***%5 %%***c"
}

test "if the closing marker contains the opening one, a stray marker can leave text showing" {
  expect masked(markers([("'", "'")]), "it's 'pw' ok") == "it'***pw'***"
}

test "a secret can cross a marker, and a marker inside a secret still counts" {
  rules = Rules { ..markers([("<", ">")]), secrets: secrets(["a<b", "d>e"]).secrets }
  expect masked(rules, "-a<bcd>ef") == "-*******f"
}

test "a covered byte stays covered while it's held, and is still read for secrets and markers" {
  var masker = Masker(Rules { ..markers([("<", ">")]), secrets: secrets(["hunter2"]).secrets })
  expect masker.feed("a hu", "a h*") == "a "
  expect masker.feed("g hun", "g ***") == "h*g "
  expect masker.feed("ter2 <", "ter2 *") == "******* *"
  expect masker.feed("pin> ok", "pin> ok") == "**** ok"
}

test "a whole text keeps an ending that only begins a secret, unless something hides it" {
  rules = Rules { ..markers([("<", ">")]), secrets: secrets(["hunter2", "n"]).secrets }
  expect mask_whole(rules, "hunter2 or hunt", "hunter2 or hunt") == "******* or hu*t"
  expect mask_whole(rules, "ab <hunt", "a* <hunt") == "a* <****"
  expect mask_whole(rules, "hunter2", "hunter2") == "*******"
}

// A slow, plain version of the spec, which sees the whole text at once.
fn plain_masked(rules: Rules, text: [u8]) -> List<u8> {
  var shown = copy text
  for start in 0..text.size {
    for secret in rules.secrets {
      if not text[start..].starts_with(secret) { continue }
      for at in start..start + secret.size { shown[at] = '*' }
    }
  }

  for pair in rules.markers {
    var from = 0
    while text[from..].find_bytes(pair.open) is some(found) {
      start = from + found + pair.open.size
      end = text[start..].find_bytes(pair.close).map(at => start + at + pair.close.size)
        else text.size
      for at in start..end { shown[at] = '*' }
      from = if not pair.close.contains(pair.open) {
        from + found + 1
      } else if pair.open == pair.close {
        end
      } else {
        end - pair.open.size + 1
      }
    }
  }

  shown
}

// Where the first secret that may be unfinished begins.
fn plain_released_size(rules: Rules, text: [u8]) -> Int {
  for start in 0..text.size {
    rest = text[start..]
    if rules.secrets.any(secret => secret.size > rest.size and secret.starts_with(rest)) {
      return start
    }
  }

  text.size
}

// With few letters, rules often match and overlap.
type Letter = a | b | c
type Word = List<Letter> where 1 <= it.size <= 4
type Few<T> { items: List<T> } where items.size <= 3

fn spelled(letters: [Letter]) -> List<u8> { letters.map(letter => letter.name[0]) }

test "after each piece, it has released what the plain version would" (
  words: Few<Word>,
  pairs: Few<(Word, Word)>,
  pieces: List<List<Letter>>,
) {
  rules = Rules {
    secrets: words.items.map(word => spelled(word)),
    markers: pairs.items.map(((open, close)) => Markers {
      open: spelled(open),
      close: spelled(close),
    }),
  }

  var masker = Masker(rules), text = List<u8>(), shown = List<u8>()
  for piece in pieces {
    text.extend(spelled(piece))
    shown.extend(masker.feed(spelled(piece), spelled(piece)))
    expect shown == plain_masked(rules, text)[..plain_released_size(rules, text)]
  }

  expect mask_whole(rules, text, text) == plain_masked(rules, text)
}

// Every text of that size that has only the letters a and b.
fn spellings(size: Int) -> List<List<u8>> {
  List.filled_by(1 << size, bits => List.filled_by(size, at => "ab"[(bits >> at) & 1]))
}

test "short markers hide what the plain version says, in every way that they can overlap" {
  words = spellings(1) + spellings(2) + spellings(3)
  rules = Rules { markers: [Markers { open: each(words), close: each(words) }] }
  for text in spellings(9) {
    expected = plain_masked(rules, text)
    for piece_size in [1, 4, 9] {
      var masker = Masker(rules), shown = List<u8>()
      for piece in text.chunks(piece_size) { shown.extend(masker.feed(piece, piece)) }
      expect shown == expected
    }
  }
}
