// What a server and its clients send each other, and why they may refuse it. The messages are plain
// data, so any of their fields may be wrong when they arrive.
part of changeset

// A client's change, made to the sequence as it stood at `revision`. Each client numbers its
// submissions from 1.
pub data Submission<T, K: Key, V> {
  client: Text,
  number: Int,
  revision: Int,
  steps: List<Step<T, K, V>>,
}

// A submission as the server applied it, which took the sequence to `revision`.
pub data Entry<T, K: Key, V> {
  revision: Int,
  client: Text,
  number: Int,
  steps: List<Step<T, K, V>>,
}

pub data UnknownRevision { revision: Int, latest: Size }

UnknownRevision is Shown {
  fn text(self) -> Text {
    "there's no revision {@revision}, as they run from 0 to {@latest}"
  }
}

// A call needs an entry after `revision`, and the server has forgotten those up to `oldest`.
pub data Forgotten { revision: Int, oldest: Size }

Forgotten is Shown {
  fn text(self) -> Text {
    "revision {@revision} is forgotten, as the oldest is {@oldest}"
  }
}

// A submission's number is below 1, or skips past its client's `next`.
pub data BadNumber { number: Int, next: Int }

BadNumber is Shown {
  fn text(self) -> Text {
    "the client's next submission is number {@next}, not {@number}"
  }
}

// Two clients have used one id. The entry at `revision` is the other one's.
pub data IdTaken { revision: Int }

IdTaken is Shown {
  fn text(self) -> Text { "another client with the same id made revision {@revision}" }
}

// An entry is for `revision`, where the one for `needed` has to come next.
pub data OutOfOrder { revision: Int, needed: Int }

OutOfOrder is Shown {
  fn text(self) -> Text { "revision {@needed} has to come next, not {@revision}" }
}
