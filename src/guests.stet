// The people who are invited to a session, and how far each has come toward watching it. A number
// is never used twice, so consent that was meant for one guest can't reach another.
import ./backlog { Cursor }
import ./protocol { Name, Refusal }
import ./side { Both, Side }
import ./token { Token }

pub const max_guests = 32

pub type Stage = invited(Token) | asking | watching(start: Cursor)

data Guest {
  name: Name,
  stage: Stage,
  consents: Both<Bool> = Both { opener: false, joiner: false },
}

pub type Guests { entries: Map<Int, Guest> = Map(), last_number: Int = 0 }
  // A guest watches exactly when both callers have consented.
  claim every _, guest in @entries {
    (guest.stage is :watching(_)) == (guest.consents.opener and guest.consents.joiner)
  }

  // Nobody can consent before the guest has arrived, and a new guest gets a new number.
  claim every number, guest in @entries {
    number <= @last_number
      and (guest.stage is not :invited(_) or not (guest.consents.opener or guest.consents.joiner))
  }

  // Consent comes from nowhere but `allow`.
  claim every method except [allow] {
    every number: Int {
      every side: Side {
        if @has_consent(number, side) { (old self).has_consent(number, side) }
      }
    }
  }

  // The point from which a guest may watch never moves.
  claim every method {
    every number: Int {
      if (old self).stage(number) is some(:watching(start)) {
        @stage(number) is none or @stage(number) == :watching(start)
      }
    }
  }

pub spec fn Guests.has_consent(self, number: Int, side: Side) -> Bool {
  @entries.get(number) is some(guest) and guest.consents.of(side)
}

pub fn Guests.new() -> Guests { Guests {} }

// Returns the guest's number.
pub fn Guests.invite(edit self, name: Name, token: Token) -> Int fails Refusal {
  if @entries.any((_, guest) => guest.name == name) { fail Refusal.name_taken }
  if @entries.size >= max_guests { fail Refusal.too_many }
  @last_number += 1
  @entries[@last_number] = Guest { name, stage: :invited(token) }
  @last_number
}

// Uses up an invitation, and returns the guest's number.
pub fn Guests.arrive(edit self, token: Token) -> Int fails Refusal {
  number = @holder_of(token) else fail Refusal.bad_token
  @entries[number].stage = :asking
  number
}

fn Guests.holder_of(self, token: Token) -> Int? {
  claim if result is some(number) { @stage(number) is some(:invited(_)) }

  for number, guest in @entries {
    if guest.stage is :invited(expected) and expected.matches(token) { return number }
  }

  none
}

// With the second consent, the guest watches from `start` on.
pub fn Guests.allow(edit self, number: Int, side: Side, start: Cursor) fails Refusal {
  // It records this caller's consent to this guest, and no other.
  claim every other: Int {
    every caller: Side {
      @has_consent(other, caller)
        == ((old self).has_consent(other, caller)
          or (succeeds and other == number and caller == side))
    }
  }

  claim if succeeds and @stage(number) is some(:watching(from)) { from == start }

  edit guest = @entries.get(number) else fail Refusal.no_such_guest
  if guest.stage is :invited(_) { fail Refusal.not_arrived }
  if guest.consents.of(side) { fail Refusal.already_allowed }
  guest.consents.of(side) = true
  if guest.consents.opener and guest.consents.joiner { guest.stage = :watching(start) }
}

// Returns the guest's name, or none if there's no such guest.
pub fn Guests.remove(edit self, number: Int) -> Name? { @entries.swap_remove(number)?.name }

pub fn Guests.stage(self, number: Int) -> Stage? { @entries.get(number)?.stage }

pub fn Guests.name(self, number: Int) -> Name { @entries[number].name }

pub fn Guests.is_watching(self, number: Int) -> Bool {
  claim result == (@has_consent(number, :opener) and @has_consent(number, :joiner))

  @entries.get(number) is some(guest) and guest.stage is :watching(_)
}

// The list has the number and name of each guest who is watching, and of nobody else.
pub spec fn Guests.are_watchers(self, listed: [(Int, Name)]) -> Bool {
  (every entry in listed { @is_watching(entry.0) and @entries[entry.0].name == entry.1 })
    and every number: Int {
      if @is_watching(number) {
        any entry in listed { entry.0 == number }
      }
    }
}

// Each one's number and name, oldest first.
pub fn Guests.watchers(self) -> List<(Int, Name)> {
  claim @are_watchers(result)

  numbers = @entries.keys().filter(number => @is_watching(number))
  numbers.sorted().map(number => (number, @name(number)))
}

pub fn Guests.has_connection(self) -> Bool {
  @entries.any((_, guest) => guest.stage is not :invited(_))
}
