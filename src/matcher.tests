// With two letters, matches often overlap and often fail late.
type Letter = a | b
type Word = List<Letter> where 1 <= it.size <= 6

fn spelled(letters: [Letter]) -> List<u8> { letters.map(letter => letter.name[0]) }

// Where each match ends, in the pieces joined together.
fn match_ends(edit matcher: Matcher, pieces: [List<u8>]) -> List<Int> {
  var ends = List<Int>(), offset = 0
  for piece in pieces {
    var at = 0
    while matcher.read_to_match(piece[at..]) is some(size) {
      at += size
      ends.push(offset + at)
    }

    offset += piece.size
  }

  ends
}

test "a match is found after a false start, across pieces and over another match" {
  var matcher = Matcher(copy "abab".bytes)
  expect match_ends(edit matcher, ["xaaba", "", "babxab"].map(piece => copy piece.bytes)) == [6, 8]
  expect matcher.matched == 2
  matcher.restart()
  expect matcher.read_to_match("ab") is none
}

test "reading everything gives the end of the last match" {
  var matcher = Matcher(copy "aba".bytes)
  expect matcher.read_all("xab") is none
  expect matcher.read_all("abab") == 3
  expect matcher.read_all("a") == 1
}

test "it agrees with a plain search" (word: Word, pieces: List<List<Letter>>) {
  pattern = spelled(word)
  text = pieces.flat_map(piece => spelled(piece))
  var matcher = Matcher(pattern), ends = List<Int>(), longest = 0
  for end in 0..=text.size {
    if text[..end].ends_with(pattern) { ends.push(end) }
  }

  for size in 0..pattern.size {
    if text.ends_with(pattern[..size]) { longest = size }
  }

  expect match_ends(edit matcher, pieces.map(piece => spelled(piece))) == ends
  expect matcher.matched == longest
}
