import changeset { Changeset, Step, TooLong }
import json { Json }
import ./text { Edit, Style, chars, clear, set, styled }

test "a change knows the sizes that it goes between" {
  change = Edit().retain(2).insert(chars("abc")).delete(4).retain(1, set(:bold, "on"))
  expect change.size_before == 7 and change.size_after == 6
}

test "empty steps are left out" {
  expect Edit().retain(0, clear(:bold)).insert([], styled(:bold, "on")).delete(0) == Edit()
}

test "neighbors are joined only if their attributes are the same" {
  expect Edit().retain(1).retain(2).retain(3, clear(:bold)).retain(4, clear(:bold)).steps
    == [:retain(3, Map()), :retain(7, clear(:bold))]
  expect Edit().insert(['a']).insert(['b']).insert(['c'], styled(:bold, "on")).steps
    == [:insert(chars("ab"), Map()), :insert(chars("c"), styled(:bold, "on"))]
}

test "insertions go before the deletions at the same place" {
  expect Edit().delete(1).insert(['a']).delete(2).insert(['b']).steps
    == [:insert(chars("ab"), Map()), :delete(3)]
}

test "a change may be as long as a Size can count, and no longer" {
  longest = Edit().retain(1 << 56)
  expect longest.retain(1) fails TooLong {}
  expect longest.insert(['a']) fails TooLong {}
  expect longest.delete(1) fails TooLong {}
  expect Edit().delete(1 << 56).retain(1) fails TooLong {}
  expect Edit().insert(['a']).retain(1 << 56) fails TooLong {}
  expect Edit.of([:delete(1 << 56), :delete(1 << 56)]) fails TooLong {}
}

test "any steps are put in the normal form" (steps: List<Step<Bool, Bool, Bool>>) {
  change = Changeset.of(steps) catch _ { return }
  expect Changeset.of(change.steps) == change
  for index, step in change.steps {
    expect step is not (:retain(0, _) | :insert([], _) | :delete(0))
    match (step, change.steps.get(index + 1)) {
      (:retain(_, first), :retain(_, second)) => expect first != second
      (:insert(_, first), :insert(_, second)) => expect first != second
      (:delete(_), next) => expect next is none | :retain(_, _)
      else => {}
    }
  }
}

data Message is Json { steps: List<Step<Char, Style, Text>> }

test "a change can be sent as its steps" {
  change = Edit().retain(1, set(:color, "red")).retain(2, clear(:bold)).insert(['é']).delete(1)
  received = json.decode<Message>(json.encode(Message { steps: change.steps }))
  expect Edit.of(received.steps) == change
}

test "a message is refused if its count isn't a Size" {
  expect json.decode<Message>(`{"steps":[{"delete":1}]}`).steps == [:delete(1)]
  expect json.try_decode<Message>(`{"steps":[{"delete":-1}]}`) is none
  expect json.try_decode<Message>(`{"steps":[{"delete":72057594037927937}]}`) is none
}
