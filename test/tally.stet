// Follows one caller's text through an observer's transcript. Each byte has to be shown or reported
// as skipped, once and in order.

// The caller's masked text is `block`, `count` times over. A block ends with a line end.
pub type Tally {
  name: Text,
  block: List<u8>,
  count: Int,
  pub readonly size: Int = 0,  // how much has been shown or skipped
  pub readonly skipped: Int = 0,
}

pub fn Tally.new(name: Str, block: [u8], count: Int = 1) -> Tally { Tally { name, block, count } }

// Returns false if the line is neither this caller's text nor a notice of skipping some.
pub fn Tally.add(edit self, line: Str) -> Bool {
  if line.strip_prefix("{@name}> ") is some(text) {
    piece = "{text}\n".trim_suffix("\\\n")
    if not @block[@size % @block.size..].starts_with(piece) { panic("wrong text") }
    @size += piece.size
  } else if line.strip_prefix("skipped {@name} ") is some(rest) {
    digits = rest.strip_suffix(" from {@size}") else panic("a skip began in the wrong place")
    gap = digits.to_int() else panic("a skip had no size")
    @size += gap
    @skipped += gap
  } else {
    return false
  }

  if @size > @count * @block.size { panic("a copy had more bytes than were sent") }
  true
}
