// The rules of one session: who is in it, and what each caller is told.
import ./protocol { Name, Notice, Refusal }
import ./side { Both, Side }
import ./token { Token }

pub type Phase = pairing(code: Token) | preparing | over

type Caller { name: Name? = none, is_connected: Bool = false, outbox: List<Notice> = [] }

pub type Session { pub readonly phase: Phase, callers: Both<Caller> }

pub fn Session.open(name: Name, code: Token) -> Session {
  opener = Caller { name, is_connected: true, outbox: [:code(code)] }
  Session { phase: :pairing(code), callers: Both { opener, joiner: Caller {} } }
}

pub fn Session.join(edit self, code: Token, name: Name) fails Refusal {
  if not (@phase is :pairing(expected) and expected.matches(code)) { fail Refusal.bad_token }
  if @name_of(:opener) == name { fail Refusal.name_taken }
  @phase = :preparing
  @callers.joiner = Caller { name, is_connected: true }
  for side in Side.all { @tell(side, :paired(@name_of(side.other()))) }
}

pub fn Session.name_of(self, side: Side) -> Name {
  @callers.of(side).name else panic("only a caller who has joined is named")
}

// The caller's control connection has closed.
pub fn Session.hang_up(edit self, side: Side) {
  @callers.of(side).is_connected = false
  @end()
}

fn Session.end(edit self) {
  if @phase is :over { return }
  @phase = :over
  @tell_both(:ended)
}

// Whether every connection has left, so that the session can be forgotten.
pub fn Session.is_deserted(self) -> Bool {
  Side.all.all(side => not @callers.of(side).is_connected)
}

fn Session.tell(edit self, side: Side, notice: Notice) {
  edit caller = @callers.of(side)
  if caller.is_connected { caller.outbox.push(notice) }
}

fn Session.tell_both(edit self, notice: Notice) {
  @tell(:opener, notice)
  @tell(:joiner, notice)
}

pub fn Session.has_notices(self, side: Side) -> Bool { not @callers.of(side).outbox.is_empty() }

pub fn Session.take_notices(edit self, side: Side) -> List<Notice> {
  replace(edit @callers.of(side).outbox, [])
}
