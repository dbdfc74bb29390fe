// A generic function is proved for the types that it's called with. These calls have the damper
// proved for Text keys and parents. Users can't import this file.

import ./damper { Damper, Policy, State, Update }

type Named = Damper<Text, Text>

pub fn create(policy: Policy) -> Named { Named.new(policy) }
pub fn advance(edit named: Named, now: MonotonicTime) -> Update<Text> { named.advance(now) }
pub fn forget(edit named: Named, key: Text) -> Bool { named.forget(key) }

pub fn report(
  edit named: Named,
  key: Text,
  parent: Text?,
  state: State,
  now: MonotonicTime,
) -> Update<Text> {
  named.report(key, parent, state, now)
}
