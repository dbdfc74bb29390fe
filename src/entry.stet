// What a damper knows about one key.

import ./account { Account }

pub type State = up | down

// There's no phase in which a key is down but is published as up.
pub table Phase | reported: State | published: State {
  up            | :up             | :up
  withheld      | :up             | :down
  down          | :down           | :down
}

pub data Entry { phase: Phase, account: Account }
