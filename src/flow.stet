// How far a caller's stream has got since it was attached. It finishes once no more of it will be
// read, and it can break before or after that:
//
//   open ---- finishes ---> closed
//     |                       |
//   breaks                  breaks
//     v                       v
//   broken -- finishes ---> spent
//
// A broken stream may have left more to read. One that has closed breaks when a write to it fails.
pub table Flow | is_broken: Bool | has_finished: Bool {
  open         | false           | false
  closed       | false           | true
  broken       | true            | false
  spent        | true            | true
}

pub table Flow.after_break(self) -> Flow {
  :open or :broken  => :broken
  :closed or :spent => :spent
}

pub table Flow.after_finish(self) -> Flow {
  :open or :closed  => :closed
  :broken or :spent => :spent
}

// Breaking and finishing are both for good, and neither affects the other.
claim every flow: Flow {
  flow.after_break().is_broken
    and flow.after_break().has_finished == flow.has_finished
    and flow.after_finish().has_finished
    and flow.after_finish().is_broken == flow.is_broken
}
