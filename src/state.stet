// The state that all connections share. A change runs on a draft, so if it fails or panics, the
// state stays as it was and the other connections carry on.
import shared_state { SharedState, Table, Tx, Visitor }
import tasks
import ./backlog { Backlog, Batch, Cursor, default_capacity }
import ./cover { Cues }
import ./guests { Guests, Stage }
import ./protocol { Name, Refusal, TopicText }
import ./rules { Rules }
import ./session { Session }
import ./side { Both, Side }
import ./token { Token }
import ./topic { Banner }

pub locked port Shared = SharedState<State>

// A change copies each row that it edits. A session's backlog and prompt counts have rows of their
// own, so that relaying bytes never touches the list of guests.
pub type State {
  sessions: Table<Int, Session> = Table(),
  backlogs: Table<Int, Backlog> = Table(),
  prompts_heard: Table<Int, Both<Int>> = Table(),  // how often the other side has prompted each
  last_id: Int = 0,
}

fn State.visit_tables(edit self, edit visitor: Visitor) {
  @sessions.visit(edit visitor)
  @backlogs.visit_with_rows(edit visitor, Backlog.visit_tables)
  @prompts_heard.visit(edit visitor)
}

pub fn new() -> SharedState<State> { shared_state.new(State {}, State.visit_tables) }

const session_changes = tasks.Notify.new()
const view_changes = tasks.Notify.new()
const rest_ends = tasks.Notify.new()

const fill_step = default_capacity / 16

// This is woken by every change to the session.
pub fn session_changed(id: Int) -> tasks.Notify { session_changes.derive(id) }

// This is woken by those, and by each addition to the backlog.
pub fn view_changed(id: Int) -> tasks.Notify { view_changes.derive(id) }

// This is woken by each topic, and each time that another `fill_step` of the backlog is filled.
pub fn rest_ended(id: Int) -> tasks.Notify { rest_ends.derive(id) }

// Returns the new session's id.
pub fn open_session(name: Name) -> Int {
  shared_state.change(Shared, (state, _) => {
    state.last_id += 1
    state.sessions.put(state.last_id, Session.open(name, Token.new(state.last_id)))
    state.backlogs.put(state.last_id, Backlog())
    state.prompts_heard.put(state.last_id, Both { opener: 0, joiner: 0 })
    state.last_id
  })
}

// Changes the session that a token names, for a connection that isn't in it yet.
pub fn enter<R: Owned>(token: Token, admit: fn(edit Session) -> R fails Refusal) -> R
    fails Refusal {
  shared_state.change(Shared, (state, tx) => {
    if not state.sessions.has(token.session_id) { fail Refusal.bad_token }
    state.change_session(edit tx, token.session_id, admit)
  })
}

// The connection has to be in the session, which then can't have been forgotten.
pub fn change<R: Owned, E>(id: Int, apply: fn(edit Session) -> R fails E) -> R fails E {
  shared_state.change(Shared, (state, tx) => state.change_session(edit tx, id, apply))
}

// Every change to a session goes through here.
fn State.change_session<R, E>(
  edit self,
  edit tx: Tx,
  id: Int,
  apply: fn(edit Session) -> R fails E,
) -> R fails E {
  // The backlog is closed in the same change that ends the watching.
  claim if succeeds and @sessions.get(id) is some(session) and not session.can_be_watched() {
    @backlogs.get(id) is some(log) and log.is_closed
  }

  outcome = apply(edit @sessions.at_to_edit(id))
  if not @sessions.at(id).can_be_watched() { @backlogs.at_to_edit(id).close() }
  if @sessions.at(id).is_deserted() {
    @sessions.remove(id)
    @backlogs.remove(id)
    @prompts_heard.remove(id)
  }

  tx.wake_all(session_changed(id))
  tx.wake_all(view_changed(id))
  outcome
}

// The connection has to be in the session.
pub fn read<R: Owned>(id: Int, look: fn(Session) -> R) -> R {
  shared_state.read(Shared, state => look(state.sessions.at(id)))
}

// Both callers have to be ready.
pub fn rules(id: Int) -> Rules {
  claim last Session.rules returned found and found == result

  read(id, session => session.rules())
}

// The connection has to be in the session.
pub fn cues(id: Int, side: Side) -> Cues {
  claim last State.cues(_, session_id, given) returned found
    and (session_id, given) == (id, side)
    and found == result

  shared_state.read(Shared, state => state.cues(id, side))
}

fn State.cues(self, id: Int, side: Side) -> Cues {
  claim @sessions.get(id) is some(found)
    and result.is_hiding == any each: Side { found.is_hiding(each) }
  claim @prompts_heard.get(id) is some(counts) and result.prompts_heard == counts.of(side)

  session = @sessions.at(id)
  Cues {
    is_hiding: session.is_hiding(:opener) or session.is_hiding(:joiner),
    prompts_heard: @prompts_heard.at(id).of(side),
  }
}

// Records that the other caller has sent this side a prompt, so what this side sends next is its
// answer.
pub fn count_prompt(id: Int, side: Side) {
  claim last State.count_prompt(_, session_id, given) returned _
    and (session_id, given) == (id, side)

  shared_state.change(Shared, (state, _) => state.count_prompt(id, side))
}

fn State.count_prompt(edit self, id: Int, side: Side) {
  claim (old @prompts_heard).get(id) is some(before)
    and @prompts_heard.get(id) is some(counts)
    and counts.of(side) == before.of(side) + 1
    and counts.of(side.other()) == before.of(side.other())

  @prompts_heard.at_to_edit(id).of(side) += 1
}

// Records that a side has sent `size` more bytes, which released this masked text.
pub fn add_text(id: Int, side: Side, size: Size, text: [u8]) {
  claim before Backlog.add(_, sender, relayed, added) {
    sender == side and relayed == size and added == text
  }

  claim change_backlog.calls.size == 1 and Backlog.add called

  change_backlog(id, backlog => backlog.add(side, size, text))
}

pub fn finish_text(id: Int, side: Side) { change_backlog(id, backlog => backlog.finish(side)) }

// The connection has to be in the session.
fn change_backlog(id: Int, apply: fn(edit Backlog)) {
  shared_state.change(Shared, (state, tx) => {
    edit log = state.backlogs.at_to_edit(id)
    steps = log.total_cost() / fill_step
    apply(edit log)
    if log.total_cost() / fill_step > steps { tx.wake_all(rest_ended(id)) }
    tx.wake_all(view_changed(id))
  })
}

pub fn allow(id: Int, side: Side, number: Int) fails Refusal {
  claim before Guests.allow(_, guest, caller, _) { guest == number and caller == side }

  shared_state.change(Shared, (state, tx) => state.allow(edit tx, id, side, number))
}

fn State.allow(edit self, edit tx: Tx, id: Int, side: Side, number: Int) fails Refusal {
  // If this is the second consent, the guest starts just past all that has been relayed.
  claim if succeeds and @stage(id, number) is some(:watching(start)) {
    (old @backlogs).get(id) is some(log)
      and start.offsets == log.relayed
      and log.has_position(start)
  }

  start = @backlogs.at(id).end()
  @change_session(edit tx, id, session => session.allow(side, number, start))
}

spec fn State.stage(self, id: Int, number: Int) -> Stage? {
  if @sessions.get(id) is some(session) { session.guests.stage(number) } else { none }
}

pub fn set_topic(id: Int, side: Side, text: TopicText) fails Refusal {
  shared_state.change(Shared, (state, tx) => {
    state.change_session(edit tx, id, session => session.set_topic(side, text))
    tx.wake_all(rest_ended(id))
  })
}

pub fn leave(id: Int, number: Int) {
  shared_state.change(Shared, (state, tx) => {
    // A guest who was removed doesn't keep the session from being forgotten.
    if state.sessions.has(id) {
      state.change_session(edit tx, id, session => session.leave(number))
    }
  })
}

// Whether the guest has been removed, or no more will be added to its copy.
pub fn is_visit_over(id: Int, number: Int) -> Bool {
  shared_state.read(Shared, state => {
    session = state.sessions.get(id) else return true
    session.guests.stage(number) is none or not session.can_be_watched()
  })
}

// An update has a new topic, more text or both, so a flood of either can't hold the other back.
pub type News = admitted(start: Cursor) | update(banner: Banner?, batch: Batch) | removed | ended

// What a guest has been sent so far.
pub data Bookmark {
  position: Cursor? = none,  // in the backlog, once it has been told that it's admitted
  last_topic: Int? = none,   // by number
}

// The only way to read a backlog or a topic. It asks each time whether the guest may still watch.
// `budget` is about how much text to copy.
pub fn news(id: Int, number: Int, bookmark: Bookmark, budget: Int) -> News? {
  claim last State.news(_, session_id, guest, from, limit) returned found
    and (session_id, guest, from, limit) == (id, number, bookmark, budget)
    and found == result

  shared_state.read(Shared, state => state.news(id, number, bookmark, budget))
}

// This runs each time that a waiting observer is woken. The budget doesn't affect whether there's
// news, and with one of 0 no text is copied.
pub fn has_news(id: Int, number: Int, bookmark: Bookmark) -> Bool {
  news(id, number, bookmark, budget: 0) is not none
}

fn State.news(self, id: Int, number: Int, bookmark: Bookmark, budget: Int) -> News? {
  claim if result is some(:update(_, _) | :admitted(_)) {
    @sessions.get(id) is some(session) and session.guests.is_watching(number)
  }

  claim if result is some(:admitted(start)) { @stage(id, number) == :watching(start) }

  // The text is this session's. It carries on from the position, and none of it is from before the
  // second consent, whatever position is passed.
  claim if result is some(:update(_, batch)) {
    bookmark.position is some(cursor)
      and batch.continues(cursor)
      and @stage(id, number) is some(:watching(start))
      and @backlogs.get(id) is some(log)
      and batch.next.has_reached(start)
      and every span in batch.spans {
        log.is_true_span(span) and span.offset >= start.offsets.of(span.side)
      }
  }

  // A guest who is watching isn't kept waiting, or told of the end, while there's text or a topic
  // to read.
  claim if @stage(id, number) is some(:watching(_)) and @backlogs.get(id) is some(log) {
    match bookmark.position {
      none => result is some(:admitted(_))
      some(cursor) => (result is some(:update(_, _)))
        == (log.has_more(cursor)
          or (@sessions.get(id) is some(session) and session.has_new_topic(bookmark.last_topic)))
    }
  }

  // An update has the latest topic unless the guest has had it, and gets further in any text.
  claim if result is some(:update(banner, batch)) {
    @sessions.get(id) is some(session)
      and (banner is not none) == session.has_new_topic(bookmark.last_topic)
      and (if banner is some(latest) { session.is_current(latest) } else { true })
      and bookmark.position is some(cursor)
      and @backlogs.get(id) is some(log)
      and if budget > 0 and log.has_more(cursor) { batch.next.piece > cursor.piece }
  }

  claim (result is some(:removed)) == (@stage(id, number) is none)

  session = @sessions.get(id) else return :removed
  stage = session.guests.stage(number) else return :removed
  log = @backlogs.at(id)
  if stage is :watching(start) {
    cursor = bookmark.position else return :admitted(start)
    if not cursor.has_reached(start) { panic("an observer's position is before its consent") }
    banner = session.banner(bookmark.last_topic)
    if banner is not none or log.has_more(cursor) {
      return :update(banner, log.read(cursor, budget))
    }
  }

  if log.is_closed { :ended } else { none }
}
