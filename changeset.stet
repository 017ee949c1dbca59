// Changesets for concurrent editing, over any type of element, attribute key and attribute value.
//
// A changeset is a walk along the whole of a sequence, which retains, inserts and deletes elements,
// and sets or clears their attributes. A Server and its Clients let a group edit with them.

pub module

part attributes, blend, compose, invert, meaning, positions, reader, sequence, transform
part chain, client, history, ledger, messages, replay, server, tail
part proofs/crossing, proofs/lemmas, proofs/merging

// This package uses `require` and `claim never panics`, and not `proved require` or
// `must not panic`. Those would make each user's release prove the claims again for its own types,
// and they don't hold where `==` is looser than `identical`, as it is for 0.0 and -0.0.

// The largest Size.
const max_size = 1 << 56

// An element's attributes, such as a character's formatting or a track's labels.
pub type Attributes<K: Key, V> = Map<K, V>

// What happens to one attribute of the elements that a change retains.
pub type Setting<V> = set(V) | clear

// The attributes that a change sets or clears. Any other attribute stays as it was.
pub type Patch<K: Key, V> = Map<K, Setting<V>>

pub type Step<T, K: Key, V> =
  | retain(Size, Patch<K, V>)
  | insert(List<T>, Attributes<K, V>)
  | delete(Size)

// An edit that turns a sequence of `size_before` elements into one of `size_after`.
//
// The steps are kept in a normal form. None is empty, neighbors that could be one step are joined,
// and where elements are inserted and deleted at the same place, the insertions come first.
pub type Changeset<T: Copy + Owned, K: Key + Copy + Owned, V: Equal + Copy + Owned> {
  pub readonly steps: List<Step<T, K, V>>,
  pub readonly size_before: Size,
  pub readonly size_after: Size,
}
  claim @size_before == consumed(@steps) and @size_after == produced(@steps)
  claim every step in @steps { step.length() > 0 }
  claim every index in 1..@steps.size { may_follow(@steps[index - 1], @steps[index]) }

Changeset is Equal

// A change is for a sequence of `expected` elements, and was used with one of `actual` elements.
pub data LengthMismatch { expected: Size, actual: Size }

LengthMismatch is Shown {
  fn text(self) -> Text {
    "the change is for a sequence of length {@expected}, not {@actual}"
  }
}

// The sequence before or after a change would have more elements than a Size can count.
pub data TooLong {}

TooLong is Shown {
  fn text(self) -> Text { "the change is for a sequence of more than 2^56 elements" }
}

// The change with no steps, which fits the empty sequence. Add to it with `retain`, `insert` and
// `delete`.
pub fn Changeset.new() -> Changeset<T, K, V> {
  Changeset { steps: [], size_before: 0, size_after: 0 }
}

// Builds a change from any list of steps, such as one that came from another machine.
pub fn Changeset.of(steps: [Step<T, K, V>]) -> Changeset<T, K, V> fails TooLong {
  claim fails == (max(consumed(steps), produced(steps)) > max_size)
  claim if succeeds {
    result.size_before == consumed(steps) and result.size_after == produced(steps)
  }

  claim if succeeds { same_sources(result.steps, steps) }
  claim if succeeds and is_normal(steps) { same_steps(result.steps, steps) }
  claim never panics

  var change = Changeset<T, K, V>.new()
  for index, step in steps {
    invariant change.size_before == consumed(steps[..index])
      and change.size_after == produced(steps[..index])
    invariant same_sources(change.steps, steps[..index])
    invariant if is_normal(steps) { same_steps(change.steps, steps[..index]) }

    prove if is_normal(steps) and index > 0 { may_follow(change.steps[index - 1], step) } by {
      prove may_follow(steps[index - 1], steps[index])
    }

    change = match step {
      :retain(count, patch) => change.retain(count, patch)
      :insert(elements, attributes) => change.insert(elements, attributes)
      :delete(count) => change.delete(count)
    }
  }

  change
}

// Keeps the next `count` elements, and sets or clears the attributes that the patch names.
pub fn Changeset.retain(take self, count: Size, patch: Patch<K, V> = Map()) -> Changeset<T, K, V>
    fails TooLong {
  claim fails == (max(old @size_before, old @size_after) + count > max_size)
  claim if succeeds { extends(result.steps, old @steps, :retain(count, patch)) }
  claim never panics

  check_size(@size_before + count)
  check_size(@size_after + count)
  @add_retain(count, patch)
  self
}

// Inserts elements, which get the given attributes and no others.
pub fn Changeset.insert(
  take self,
  elements: [T],
  attributes: Attributes<K, V> = Map(),
) -> Changeset<T, K, V> fails TooLong {
  claim fails == (old @size_after + elements.size > max_size)
  claim if succeeds {
    extends(result.steps, old @steps, :insert(elements, attributes))
  }

  claim never panics

  check_size(@size_after + elements.size)
  @add_insert(elements, attributes)
  self
}

// Deletes the next `count` elements.
pub fn Changeset.delete(take self, count: Size) -> Changeset<T, K, V> fails TooLong {
  claim fails == (old @size_before + count > max_size)
  claim if succeeds { extends(result.steps, old @steps, :delete(count)) }
  claim never panics

  check_size(@size_before + count)
  @add_delete(count)
  self
}

// Whether this leaves every element and attribute alone.
fn Changeset.only_retains(self) -> Bool {
  claim if result {
    @size_before == @size_after and every key: K {
      every index in 0..@size_after {
        identical(source(@steps, index, key), :retained(index, none))
      }
    }
  }

  @steps.all(step => step is :retain(_, patch) and patch.is_empty())
}

fn Changeset.check_fits(self, size: Size) fails LengthMismatch {
  if @size_before != size { fail LengthMismatch { expected: @size_before, actual: size } }
}

fn check_size(size: Int) fails TooLong {
  if size > max_size { fail TooLong {} }
}

// Every step is added by one of the three methods below, which keep the normal form.

fn Changeset.add_retain(edit self, count: Size, patch: Patch<K, V>) {
  require @size_before + count <= max_size and @size_after + count <= max_size
  claim @size_before == old @size_before + count and @size_after == old @size_after + count
  claim every origin in 0..@size_before {
    retains(@steps, origin) == (origin >= old @size_before or retains(old @steps, origin))
  }

  claim every key: K {
    every index in 0..@size_after {
      identical(
        source(@steps, index, key),
        if index < old @size_after {
          source(old @steps, index, key)
        } else {
          :retained(old @size_before + index - old @size_after, patch.get(key))
        },
      )
    }
  }

  claim appends_if_normal(@steps, old @steps, :retain(count, patch))

  if count == 0 { return }
  @size_before += count
  @size_after += count
  if edit @steps.last() is :retain(last_count, last_patch) and last_patch == patch {
    last_count += count
  } else {
    @steps.push(:retain(count, compact(patch)))
  }
}

fn Changeset.add_insert(edit self, elements: [T], attributes: Attributes<K, V>) {
  require @size_after + elements.size <= max_size
  claim @size_before == old @size_before and @size_after == old @size_after + elements.size
  claim every origin in 0..@size_before { retains(@steps, origin) == retains(old @steps, origin) }
  claim every key: K {
    every index in 0..@size_after {
      identical(
        source(@steps, index, key),
        if index < old @size_after {
          source(old @steps, index, key)
        } else {
          :inserted(elements[index - old @size_after], attributes.get(key))
        },
      )
    }
  }

  claim appends_if_normal(@steps, old @steps, :insert(elements, attributes))

  if elements.is_empty() { return }
  @size_after += elements.size

  at = insertion_point(@steps)
  if at > 0 and edit @steps[at - 1] is :insert(earlier, theirs) and theirs == attributes {
    earlier.extend(elements)
  } else {
    @steps.insert(at, :insert(copy elements, compact(attributes)))
  }
}

// Inserting just before a deletion or just after it gives the same sequence. Always choosing the
// first means that two people who replace the same elements tie, however they wrote the change.
fn insertion_point<T, K: Key, V>(steps: [Step<T, K, V>]) -> Size {
  if steps.last() is :delete(_) { steps.size - 1 } else { steps.size }
}

fn Changeset.add_delete(edit self, count: Size) {
  require @size_before + count <= max_size
  claim @size_before == old @size_before + count and @size_after == old @size_after
  claim every origin in 0..@size_before { retains(@steps, origin) == retains(old @steps, origin) }
  claim every key: K {
    every index in 0..@size_after {
      identical(source(@steps, index, key), source(old @steps, index, key))
    }
  }

  claim appends_if_normal(@steps, old @steps, :delete(count))

  if count == 0 { return }
  @size_before += count
  if edit @steps.last() is :delete(last_count) {
    last_count += count
  } else {
    @steps.push(:delete(count))
  }
}
