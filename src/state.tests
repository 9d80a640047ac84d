import sim

// Ann has sent "before" by the time that Carol, who is guest 1 of session 1, is admitted.
fn watched_state() -> State {
  (code, ticket) = (Token.new(1), Token.new(1))
  var state = State {}, tx = Tx.for_test(), session = Session.open("ann", code)
  session.join(code, "bob")
  session.invite(:opener, "carol", ticket)
  _ = session.arrive(ticket, "127.0.0.1")
  state.sessions.put(1, session)
  state.backlogs.put(1, Backlog())
  state.prompts_heard.put(1, Both { opener: 0, joiner: 0 })
  state.allow(edit tx, 1, :opener, 1)
  state.backlogs.at_to_edit(1).add(:opener, 6, "before")
  state.allow(edit tx, 1, :joiner, 1)
  state
}

test "a position from before the second consent is never served" {
  state = watched_state()
  expect state.news(1, 1, Bookmark {}, 100) is some(:admitted(start)) and start.offsets.opener == 6
  sim.allow_panics(1)
  too_early = Bookmark { position: Backlog().end() }
  expect tasks.isolated(() => state.news(1, 1, too_early, 100)) fails tasks.StopReport(_)
}

test "a new topic doesn't take the place of text, so a flood of topics can't starve it" {
  var state = watched_state(), tx = Tx.for_test()
  start = state.backlogs.at(1).end()
  state.backlogs.at_to_edit(1).add(:opener, 5, "after")
  state.change_session(edit tx, 1, session => session.set_topic(:joiner, "Disk"))
  expect state.news(1, 1, Bookmark { position: start }, 100) is some(:update(some(banner), batch))
    and banner.line() == "topic bob Disk"
    and batch.next.offsets.opener == 11
}

test "a session is forgotten with its last connection, and its guests are then removed" {
  var state = watched_state(), tx = Tx.for_test()
  for side in Side.all {
    state.change_session(edit tx, 1, session => session.hang_up(side))
  }

  expect state.backlogs.at(1).is_closed
  state.change_session(edit tx, 1, session => session.leave(1))
  expect state.sessions.is_empty() and state.backlogs.is_empty() and state.prompts_heard.is_empty()
  expect state.news(1, 1, Bookmark {}, 100) is some(:removed)
}
