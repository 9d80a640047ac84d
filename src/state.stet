// The state that all connections share. A change runs on a draft, so if it fails or panics, the
// state stays as it was and the other connections carry on.
import shared_state { SharedState, Table, Visitor }
import tasks
import ./protocol { Name, Refusal }
import ./session { Session }
import ./token { Token }

pub shared port Shared = SharedState<State>

pub type State { sessions: Table<Int, Session> = Table(), last_id: Int = 0 }

fn State.visit_tables(edit self, edit visitor: Visitor) { @sessions.visit(edit visitor) }

pub fn new() -> SharedState<State> { shared_state.new(State {}, State.visit_tables) }

const session_changes = tasks.Notify.new()

// This is woken by every change to the session.
pub fn session_changed(id: Int) -> tasks.Notify { session_changes.derive(id) }

// Returns the new session's id.
pub fn open_session(name: Name) -> Int {
  shared_state.change(Shared, (state, _) => {
    state.last_id += 1
    state.sessions.put(state.last_id, Session.open(name, Token.new(state.last_id)))
    state.last_id
  })
}

// Changes the session that a token names, for a connection that isn't in it yet.
pub fn enter<R: Owned>(token: Token, admit: fn(edit Session) -> R fails Refusal) -> R
    fails Refusal {
  if not has_session(token.session_id) { fail Refusal.bad_token }
  change(token.session_id, session => admit(edit session))
}

fn has_session(id: Int) -> Bool { shared_state.read(Shared, state => state.sessions.has(id)) }

// The connection has to be in the session, which then can't have been forgotten.
pub fn change<R: Owned, E>(id: Int, apply: fn(edit Session) -> R fails E) -> R fails E {
  shared_state.change(Shared, (state, tx) => {
    edit session = state.sessions.at_to_edit(id)
    outcome = apply(edit session)
    if session.is_deserted() { state.sessions.remove(id) }
    tx.wake_all(session_changed(id))
    outcome
  })
}

// The connection has to be in the session.
pub fn read<R: Owned>(id: Int, look: fn(Session) -> R) -> R {
  shared_state.read(Shared, state => look(state.sessions.at(id)))
}
