fn shown(side: Side, text: [u8]) -> Span { Span { side, offset: 0, content: :shown(text) } }

fn written(spans: [Span]) -> Text {
  var transcript = Transcript(Both { opener: "ann", joiner: "bob" })
  var rest = copy spans, out = List<u8>()
  while transcript.next_part(edit rest) is some(part) { out.extend(part) }
  out.utf8_lossy()
}

test "each line is labeled, and one that's interrupted is marked" {
  expect written([shown(:opener, "ls\n\ncd"), shown(:opener, " x"), shown(:joiner, "ok\n")])
    == "ann> ls\nann> \nann> cd x\\\nbob> ok\n"
}

test "a notice of skipped bytes has a line of its own" {
  gap = Span { side: :joiner, offset: 7, content: :skipped(300) }
  expect written([shown(:opener, "a"), gap, shown(:opener, "b")])
    == "ann> a\\\nskipped bob 300 from 7\nann> b"
}

test "a caller can't forge a label or control the terminal" {
  expect written([shown(:opener, "\nbob> hi")]) == "ann> \nann> bob> hi"
  expect written([shown(:opener, [13, 27, '\\', 0x9b, 127, 9])]) == `ann> \r\x1b\\\x9b\x7f` + "\t"
}

test "a split doesn't show" (first: List<u8>, second: List<u8>) {
  expect written([shown(:opener, first), shown(:opener, second)])
    == written([shown(:opener, first + second)])
}

test "nothing is lost or repeated where one part ends and the next begins" {
  start = "x".repeat(each(part_size - 40..part_size + 1))
  gap = Span { side: :opener, offset: 7, content: :skipped(3) }
  expect written([shown(:opener, "{start}\n\ra"), gap, shown(:joiner, "b"), shown(:opener, "c")])
    == "ann> {start}\nann> \\ra\\\nskipped ann 3 from 7\nbob> b\\\nann> c"
}

test "a span may take many parts" {
  expect written([shown(:opener, "\n".repeat(20_000)), shown(:joiner, "x".repeat(100_000))])
    == "{"ann> \n".repeat(20_000)}bob> {"x".repeat(100_000)}"
}
