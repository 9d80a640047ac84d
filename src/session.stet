// The rules of one session: who is in it, and what each caller is told.
part proofs/session

import ./backlog { Cursor }
import ./flow { Flow }
import ./guests { Guests }
import ./matcher { Pattern }
import ./protocol { Declaration, Name, Notice, Refusal, TopicText }
import ./rules { Markers, Rules }
import ./side { Both, Side }
import ./token { Token }
import ./topic { Banner, Topic }

// These are for each caller.
const max_secrets = 32
const max_markers = 8
const max_prompts = 8

// No notice is ever dropped. Instead, `invite`, `show` and `topic` are refused while a caller has
// this many unread. Each guest can then cause only a few more, and each caller's switch only one.
const max_unread_notices = 256

// A session is live from when both streams are attached until no more will be relayed from either.
pub type Phase = pairing(code: Token) | preparing | live | over

// A detached stream keeps its flow, since that decides how the other one ends.
type Stream = not_ready | awaited(Token) | attached(Flow) | detached(Flow)

fn Stream.flow(self) -> edit Flow {
  match edit self {
    :attached(flow) | :detached(flow) => flow
    :not_ready | :awaited(_) => panic("only a stream that has been attached has a flow")
  }
}

type Caller {
  name: Name? = none,
  is_connected: Bool = false,                  // whether the control connection is open
  rules: Frozen<Rules> = Frozen.of(Rules {}),  // so that a change to the session doesn't copy them
  stream: Stream = :not_ready,
  is_hiding: Bool = false,  // whether its own switch is on
  outbox: List<Notice> = [],
  taken: ProofOnly<List<Notice>> = proof_only([]),  // all that has left the outbox to be sent
}

pub type Session {
  pub readonly phase: Phase,
  callers: Both<Caller>,
  pub readonly guests: Guests = Guests(),
  topic: Topic? = none,
}
  // Nobody starts or stops watching without a notice to both callers.
  claim every method {
    every number: Int {
      if @guests.is_watching(number) != (old @guests).is_watching(number) {
        @callers.opener.has_just_heard(number, @guests.is_watching(number))
          and @callers.joiner.has_just_heard(number, @guests.is_watching(number))
      }
    }
  }

  // A connected caller who goes by its notices knows exactly who is watching.
  claim every side: Side {
    every number: Int {
      if @is_connected(side) {
        is_announced(@told(side), number) == @guests.is_watching(number)
      }
    }
  }

  claim if @phase is :pairing(_) {
    not @is_connected(:joiner)
      and @told(:joiner) == []
      and every number: Int { not @guests.is_watching(number) }
  }

  // No notice is lost or reordered, and none leaves an outbox but by being taken.
  claim every method {
    every side: Side { (old self).told(side).is_prefix_of(@told(side)) }
  }

  claim every method except [take_notices] {
    every side: Side { @callers.of(side).taken == (old @callers).of(side).taken }
  }

  // Only `declare` says ok, and what it has accepted is kept.
  claim every method except [declare] {
    every side: Side {
      @declared_by(side) == (old self).declared_by(side)
        and @told(side).count_of(:ok) == (old self).told(side).count_of(:ok)
    }
  }

  // Once a caller is ready, its rules are final.
  claim every method {
    every side: Side {
      if (old self).is_ready(side) {
        @is_ready(side) and @declared_by(side) == (old self).declared_by(side)
      }
    }
  }

  // A switch moves only for its two commands, whoever comes or goes.
  claim every method except [hide, show] {
    every side: Side { @is_hiding(side) == (old self).is_hiding(side) }
  }

  // A topic stays until the next is set, whoever comes or goes.
  claim every method except [set_topic] { @topic == old @topic }

  claim if @phase is :live { @is_ready(:opener) and @is_ready(:joiner) }

pub spec fn Session.declared_by(self, side: Side) -> Rules { @callers.of(side).rules }

pub spec fn includes(rules: Rules, declaration: Declaration) -> Bool {
  match declaration {
    :secret(secret) => rules.secrets.has(secret)
    :markers(markers) => rules.markers.has(markers)
    :prompt(prompt) => rules.prompts.has(prompt)
  }
}

pub spec fn Session.is_connected(self, side: Side) -> Bool { @callers.of(side).is_connected }

// Every notice that has been queued for the caller, in order.
pub spec fn Session.told(self, side: Side) -> [Notice] {
  @callers.of(side).taken + @callers.of(side).outbox
}

// The notices say that this guest has started to watch, and not that it has stopped since.
spec fn is_announced(notices: [Notice], number: Int) -> Bool {
  latest = notices.last() else return false
  if latest is :guest(subject, _, event) and subject == number {
    if event is :watching { return true }
    if event is :removed(_) | :left { return false }
  }

  is_announced(notices[..notices.size - 1], number)
}

// The caller's latest notice says whether this guest is watching. A caller that has gone needn't
// hear that one has stopped, but then none may start.
spec fn Caller.has_just_heard(self, number: Int, is_watching: Bool) -> Bool {
  if not @is_connected { return not is_watching }
  @outbox.last() is some(:guest(subject, _, event))
    and subject == number
    and if is_watching { event is :watching } else { event is :removed(_) | :left }
}

pub fn Session.open(name: Name, code: Token) -> Session {
  opener = Caller { name, is_connected: true, outbox: [:code(code)] }
  Session { phase: :pairing(code), callers: Both { opener, joiner: Caller {} } }
}

pub fn Session.join(edit self, code: Token, name: Name) fails Refusal {
  if not (@phase is :pairing(expected) and expected.matches(code)) { fail Refusal.bad_token }
  if @name_of(:opener) == name { fail Refusal.name_taken }
  @phase = :preparing
  @callers.joiner.name = name
  @callers.joiner.is_connected = true
  for side in Side.all { @callers.of(side).tell(:paired(@name_of(side.other()))) }
}

pub fn Session.names(self) -> Both<Name> {
  Both { opener: @name_of(:opener), joiner: @name_of(:joiner) }
}

fn Session.name_of(self, side: Side) -> Name {
  @callers.of(side).name else panic("only a caller who has joined is named")
}

pub fn Session.declare(edit self, side: Side, declaration: Declaration) fails Refusal {
  spec before = (old self).declared_by(side)
  claim succeeds
    == (not (old self).is_ready(side) and match declaration {
      :secret(_) => before.secrets.size < 32
      :markers(_) => before.markers.size < 8
      :prompt(_) => before.prompts.size < 8
    })

  claim if fails { identical(self, old self) }
  claim if succeeds {
    every other: Declaration {
      includes(@declared_by(side), other) == (other == declaration or includes(before, other))
    }
  }

  claim if succeeds and @is_connected(side) { @told(side) == (old self).told(side) + [:ok] }
  claim identical(@callers.of(side.other()), (old @callers).of(side.other()))

  if @is_ready(side) { fail Refusal.already_ready }
  var rules: Rules = @callers.of(side).rules
  match declaration {
    :secret(secret) if rules.secrets.size < max_secrets => rules.secrets.push(secret)
    :markers(markers) if rules.markers.size < max_markers => rules.markers.push(markers)
    :prompt(prompt) if rules.prompts.size < max_prompts => rules.prompts.push(prompt)
    :secret(_) | :markers(_) | :prompt(_) => fail Refusal.too_many
  }

  @callers.of(side).rules = Frozen.of(rules)
  @callers.of(side).tell(:ok)
}

// What either caller declares is masked in both directions, since the other may echo it.
pub fn Session.rules(self) -> Rules {
  require @is_ready(:opener) and @is_ready(:joiner)  // Until then, there may be more to come.
  claim every declaration: Declaration {
    includes(result, declaration)
      == (includes(@declared_by(:opener), declaration)
        or includes(@declared_by(:joiner), declaration))
  }

  Rules {
    secrets: @callers.opener.rules.secrets + @callers.joiner.rules.secrets,
    markers: @callers.opener.rules.markers + @callers.joiner.rules.markers,
    prompts: @callers.opener.rules.prompts + @callers.joiner.rules.prompts,
  }
}

pub fn Session.is_ready(self, side: Side) -> Bool { @callers.of(side).stream is not :not_ready }

pub fn Session.ready(edit self, side: Side, token: Token) fails Refusal {
  if @is_ready(side) { fail Refusal.already_ready }
  @callers.of(side).stream = :awaited(token)
  @callers.of(side).tell(:stream(token))
}

// Returns whose stream it is.
pub fn Session.attach_stream(edit self, token: Token) -> Side fails Refusal {
  side: Side = Side.all.first_where(
    each => @callers.of(each).stream is :awaited(expected) and expected.matches(token)
  ) else fail Refusal.bad_token
  if @phase is :over { fail Refusal.session_over }
  @callers.of(side).stream = :attached(:open)
  if @callers.of(side.other()).stream is :attached(_) {
    @phase = :live
    tell_both(edit @callers, :started)
  }

  side
}

pub fn Session.is_before_start(self) -> Bool { @phase is :pairing(_) | :preparing }

pub fn Session.is_over(self) -> Bool { @phase is :over }

// Whether this side's stream is sound, and has yet to be joined to the other's.
pub fn Session.is_awaiting_peer(self, side: Side) -> Bool {
  @is_before_start() and not @flow_of(side).is_broken
}

fn Session.flow_of(self, side: Side) -> Flow { @callers.of(side).stream.flow() }

pub fn Session.break_stream(edit self, side: Side) {
  @callers.of(side).stream.flow() = @flow_of(side).after_break()
}

// Whether there's nobody left to take this side's traffic.
pub fn Session.has_lost_peer(self, side: Side) -> Bool {
  @phase is :over or @flow_of(side.other()).is_broken
}

pub fn Session.finish_stream(edit self, side: Side) {
  @callers.of(side).stream.flow() = @flow_of(side).after_finish()
  if @flow_of(side.other()).has_finished { @end() }
}

// Whether all of each caller's traffic, and then its close, was passed on.
pub fn Session.is_complete(self) -> Bool { Side.all.all(side => @flow_of(side) is :closed) }

pub fn Session.detach_stream(edit self, side: Side) {
  @callers.of(side).stream = :detached(@flow_of(side))
  @end()
}

// The caller's control connection has closed. That doesn't disturb traffic that's already flowing.
pub fn Session.hang_up(edit self, side: Side) {
  claim not @is_connected(side) and not @can_be_watched()

  @callers.of(side).is_connected = false
  if @phase is :live { @callers.of(side.other()).tell(:gone(@name_of(side))) } else { @end() }
}

fn Session.end(edit self) {
  if @phase is :over { return }
  @phase = :over
  tell_both(edit @callers, :ended)
}

// Guests, switches and topics all need both callers to be there and the session not to be over,
// since both are told of each, and either has to be able to stop a guest.
fn Session.refusal_unless_both_present(self) -> Refusal? {
  match @phase {
    :pairing(_) => :not_paired
    :over => :session_over
    :preparing | :live => if @callers.opener.is_connected and @callers.joiner.is_connected {
      none
    } else {
      :caller_gone
    }
  }
}

fn Session.check_both_present(self) fails Refusal {
  if @refusal_unless_both_present() is some(refusal) { fail refusal }
}

// A loop here would be too much for the proof in proofs/session.stet.
fn Session.check_both_reading_notices(self) fails Refusal {
  @callers.opener.check_reading_notices()
  @callers.joiner.check_reading_notices()
}

// Once this is false, it stays false.
pub fn Session.can_be_watched(self) -> Bool {
  claim result == match @phase {
    :pairing(_) => true
    :preparing | :live => @is_connected(:opener) and @is_connected(:joiner)
    :over => false
  }

  @refusal_unless_both_present() is none | some(:not_paired)
}

pub fn Session.invite(edit self, side: Side, name: Name, ticket: Token) fails Refusal {
  @check_both_present()

  // Both refusals that the opener can cause come before the joiner's.
  for each in Side.all {
    if @name_of(each) == name { fail Refusal.name_taken }
    @callers.of(each).check_reading_notices()
  }

  number = @guests.invite(name, ticket)
  tell_both(edit @callers, :guest(number, name, :invited(@name_of(side))))
  @callers.of(side).tell(:ticket(ticket))
}

// Returns the guest's number.
pub fn Session.arrive(edit self, ticket: Token, address: Str) -> Int fails Refusal {
  number = @guests.arrive(ticket)
  @check_both_present()
  tell_both(edit @callers, :guest(number, @guests.name(number), :asking(address)))
  number
}

pub fn Session.allow(edit self, side: Side, number: Int, start: Cursor) fails Refusal {
  @check_both_present()
  by = @name_of(side)
  @guests.allow(number, side, start)
  name = @guests.name(number)
  tell_both(edit @callers, :guest(number, name, :allowed(by)))
  if @guests.is_watching(number) { tell_both(edit @callers, :guest(number, name, :watching)) }
}

// Either caller can do this alone, at any stage.
pub fn Session.remove(edit self, side: Side, number: Int) fails Refusal {
  claim not @guests.is_watching(number)
  claim succeeds == (old @guests.stage(number) is not none)

  by = @name_of(side)
  name = @guests.remove(number) else fail Refusal.no_such_guest
  tell_both(edit @callers, :guest(number, name, :removed(by)))
}

// The guest's connection has closed, perhaps because it was removed.
pub fn Session.leave(edit self, number: Int) {
  if @guests.remove(number) is some(name) { tell_both(edit @callers, :guest(number, name, :left)) }
}

pub fn Session.list_watchers(edit self, side: Side) {
  claim if @is_connected(side) {
    @told(side).last() is some(:watchers(listed)) and @guests.are_watchers(listed)
  }

  @callers.of(side).tell(:watchers(@guests.watchers()))
}

pub fn Session.hide(edit self, side: Side) fails Refusal {
  claim succeeds == ((old self).has_both_callers() and not (old self).is_hiding(side))
  claim if succeeds { @has_switched(old self, side, true) } else { identical(self, old self) }

  @check_both_present()
  if @is_hiding(side) { fail Refusal.already_hiding }
  @callers.of(side).is_hiding = true
  tell_both(edit @callers, @switch_notice())
}

pub fn Session.show(edit self, side: Side) fails Refusal {
  claim succeeds
    == ((old self).has_both_callers()
      and (old self).is_hiding(side)
      and every each: Side { (old @callers).of(each).outbox.size < 256 })
  claim if succeeds { @has_switched(old self, side, false) } else { identical(self, old self) }

  @check_both_present()
  if not @is_hiding(side) { fail Refusal.not_hiding }
  @check_both_reading_notices()
  @callers.of(side).is_hiding = false
  tell_both(edit @callers, @switch_notice())
}

spec fn Session.has_both_callers(self) -> Bool {
  @phase is :preparing | :live and @is_connected(:opener) and @is_connected(:joiner)
}

// Only this caller's switch has moved, and both callers have had one notice of how things stand.
spec fn Session.has_switched(self, before: Session, side: Side, is_on: Bool) -> Bool {
  hiders = (if @is_hiding(:opener) { [@callers.opener.name] } else { [] })
    + if @is_hiding(:joiner) { [@callers.joiner.name] } else { [] }
  @is_hiding(side) == is_on
    and @is_hiding(side.other()) == before.is_hiding(side.other())
    and every each: Side {
      @told(each).size == before.told(each).size + 1 and match @told(each).last() {
        some(:hiding(names)) => names.size == hiders.size > 0
          and every i, name in names { hiders[i] == name }
        some(:showing) => hiders.size == 0
        else => false
      }
    }
}

pub fn Session.is_hiding(self, side: Side) -> Bool { @callers.of(side).is_hiding }

fn Session.switch_notice(self) -> Notice {
  match (@is_hiding(:opener), @is_hiding(:joiner)) {
    (true, true) => :hiding([@name_of(:opener), @name_of(:joiner)])
    (true, false) => :hiding([@name_of(:opener)])
    (false, true) => :hiding([@name_of(:joiner)])
    (false, false) => :showing
  }
}

pub fn Session.set_topic(edit self, side: Side, text: TopicText) fails Refusal {
  claim succeeds
    == ((old self).has_both_callers()
      and every each: Side { (old @callers).of(each).outbox.size < 256 })
  claim if fails { identical(self, old self) }

  // It has a number that no earlier topic had, and it's the one thing that both callers are told.
  claim if succeeds {
    @topic is some(topic)
      and topic.text == text
      and topic.by == @callers.of(side).name
      and (if (old self).topic is some(earlier) { topic.number > earlier.number } else { true })
      and every each: Side {
        @told(each) == (old self).told(each) + [:topic(topic.by, text)]
      }
  }

  @check_both_present()
  @check_both_reading_notices()
  by = @name_of(side)
  @topic = Topic { number: (@topic?.number else 0) + 1, by, text }
  tell_both(edit @callers, :topic(by, text))
}

// The current topic, unless it's the one that an observer was last sent.
pub fn Session.banner(self, last_topic: Int?) -> Banner? {
  claim (result is not none) == @has_new_topic(last_topic)
  claim if result is some(banner) { @is_current(banner) }

  current = try @topic
  if current.number == last_topic { return none }
  Banner(current, Both { opener: @callers.opener.rules, joiner: @callers.joiner.rules })
}

pub spec fn Session.has_new_topic(self, last_topic: Int?) -> Bool {
  @topic is some(topic) and topic.number != last_topic
}

// The banner has the latest topic, and all that has been declared.
pub spec fn Session.is_current(self, banner: Banner) -> Bool {
  @topic is some(topic)
    and banner.number() == topic.number
    and banner.is_of(topic, @declared_by(:opener), @declared_by(:joiner))
}

// Whether every connection has left, so that the session can be forgotten.
pub fn Session.is_deserted(self) -> Bool {
  not @callers.opener.has_connection()
    and not @callers.joiner.has_connection()
    and not @guests.has_connection()
}

fn Caller.has_connection(self) -> Bool { @is_connected or @stream is :attached(_) }

fn Caller.check_reading_notices(self) fails Refusal {
  if @outbox.size >= max_unread_notices { fail Refusal.unread_notices }
}

fn Caller.tell(edit self, notice: Notice) {
  if @is_connected { @outbox.push(notice) }
}

fn tell_both(edit callers: Both<Caller>, notice: Notice) {
  callers.opener.tell(notice)
  callers.joiner.tell(notice)
}

pub fn Session.has_notices(self, side: Side) -> Bool {
  claim result == (@told(side).size > @callers.of(side).taken.size)

  not @callers.of(side).outbox.is_empty()
}

pub fn Session.take_notices(edit self, side: Side) -> List<Notice> {
  // It returns all of this caller's notices that it hasn't returned before, and no others.
  claim (old @callers).of(side).taken + result == @told(side)
  claim @callers.of(side).taken == @told(side) and @told(side) == (old self).told(side)
  claim identical(@callers.of(side.other()), (old @callers).of(side.other()))

  edit caller = @callers.of(side)
  caller.taken = proof_only(caller.taken + caller.outbox)
  replace(edit caller.outbox, [])
}
