// Proves that nothing a session tells a caller or a guest depends on what has been declared, so one
// caller can't learn the other's secrets by guessing. Nothing calls this code.
part of session

// Everything that can be done to a session. Add a case for each new method.
pub type Action =
  | join(Token, Name)
  | secret(Side, Pattern)
  | markers(Side, Markers)
  | prompt(Side, Pattern)
  | ready(Side, Token)
  | attach_stream(Token)
  | break_stream(Side)
  | finish_stream(Side)
  | detach_stream(Side)
  | hang_up(Side)
  | invite(Side, Name, Token)
  | arrive(Token, address: Text)
  | allow(Side, Int, Cursor)
  | remove(Side, Int)
  | leave(Int)
  | list_watchers(Side)
  | hide(Side)
  | show(Side)
  | set_topic(Side, TopicText)
  | take_notices(Side)

type Outcome = done | attached(Side) | arrived(Int) | notices(List<Notice>) | refused(Refusal)

fn act(edit session: Session, action: Action) -> Outcome {
  {
    match action {
      :join(code, name) => session.join(code, name)
      :secret(side, secret) => session.declare(side, :secret(secret))
      :markers(side, markers) => session.declare(side, :markers(markers))
      :prompt(side, prompt) => session.declare(side, :prompt(prompt))
      :ready(side, token) => session.ready(side, token)
      :attach_stream(token) => return :attached(session.attach_stream(token))
      :break_stream(side) => session.break_stream(side)
      :finish_stream(side) => session.finish_stream(side)
      :detach_stream(side) => session.detach_stream(side)
      :hang_up(side) => session.hang_up(side)
      :invite(side, name, ticket) => session.invite(side, name, ticket)
      :arrive(ticket, address) => return :arrived(session.arrive(ticket, address))
      :allow(side, number, start) => session.allow(side, number, start)
      :remove(side, number) => session.remove(side, number)
      :leave(number) => session.leave(number)
      :list_watchers(side) => session.list_watchers(side)
      :hide(side) => session.hide(side)
      :show(side) => session.show(side)
      :set_topic(side, text) => session.set_topic(side, text)
      :take_notices(side) => return :notices(session.take_notices(side))
    }
  } catch refusal {
    return :refused(refusal)
  }

  :done
}

// The two have declared as many secrets, markers and prompts, and are otherwise the same.
spec fn Caller.is_twin_of(self, other: Caller) -> Bool {
  identical(self, Caller { ..other, rules: @rules })
    and @rules.secrets.size == other.rules.secrets.size
    and @rules.markers.size == other.rules.markers.size
    and @rules.prompts.size == other.rules.prompts.size
}

pub spec fn Session.is_twin_of(self, other: Session) -> Bool {
  identical(@phase, other.phase)
    and identical(@guests, other.guests)
    and identical(@topic, other.topic)
    and @callers.opener.is_twin_of(other.callers.opener)
    and @callers.joiner.is_twin_of(other.callers.joiner)
}

// The same action, but with other text if it's a declaration.
fn with_text(action: Action, text: Markers) -> Action {
  match action {
    :secret(side, _) => :secret(side, text.open)
    :markers(side, _) => :markers(side, text)
    :prompt(side, _) => :prompt(side, text.open)
    else => action
  }
}

// A session and any twin of it give the same answer or refusal, and are still twins afterward.
pub fn declared_text_changes_no_reply(
  edit session: Session,
  other_rules: Both<Rules>,
  action: Action,
  other_text: Markers,
) -> ProofOnly<Bool> fails nothing {
  claim result

  var twin = copy session
  twin.callers.opener.rules = Frozen.of(other_rules.opener)
  twin.callers.joiner.rules = Frozen.of(other_rules.joiner)
  spec were_twins = session.is_twin_of(twin)
  outcome = act(edit session, action)
  twin_outcome = act(edit twin, with_text(action, other_text))

  // These keep the search short.
  prove if were_twins { identical(outcome, twin_outcome) } by { cases action }
  prove if were_twins { session.is_twin_of(twin) } by { cases action }
  proof_only(not were_twins or (identical(outcome, twin_outcome) and session.is_twin_of(twin)))
}
