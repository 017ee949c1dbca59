// Applying a change copies the sequence, so a restart composes its entries first.
//
// But a composition can be far larger than its parts and the sequence, since each piece of a step
// that's cut up gets that step's attributes. So the pieces share their keys and values, and changes
// are applied as they are once that's cheaper than composing them.
part of changeset

// Roughly how many plain elements can be copied in the time that one attribute takes.
const elements_per_attribute = 16

// An attribute that's cheap to copy. A Map holds it under a number that stands for its key.
type Shared<K: Owned, V: Owned> = Frozen<(K, V)>

// Returns the sequence that all the entries make of the first one.
fn Ledger.replay(self, first: Sequence<T, K, V>) -> Sequence<T, K, V>
    fails LengthMismatch | TooLong {
  require @log.start == 0 and first.size() == @size_at(0)
  claim if succeeds { result.size() == @sequence_size }

  var keys = Map<K, Int>()
  var sequence = Sequence<T, Int, Shared<K, V>>.new().apply(first.content.shared(edit keys))
  var waiting = Chain<T, Int, Shared<K, V>> {}, limit = sequence.weight()
  for at in 0..@log.size() {
    invariant waiting.size_through(sequence.size()) == @size_at(at)

    change = @log.item(at).change.shared(edit keys)
    waiting.push_composing_if(change, (earlier, later) => earlier.composes_within(later, limit))

    // Once composing would cost more than a copy of the sequence, apply what's waiting instead.
    if waiting.ends_in_uncomposed_pair() {
      sequence = waiting.applied_to(sequence)
      (waiting, limit) = (Chain {}, sequence.weight())
    }
  }

  unshared(waiting.applied_to(sequence))
}

fn Changeset.shared(self, edit keys: Map<K, Int>) -> Changeset<T, Int, Shared<K, V>> fails TooLong {
  claim if succeeds {
    result.size_before == @size_before and result.size_after == @size_after
  }

  var change = Changeset<T, Int, Shared<K, V>>.new()
  for at, step in @steps {
    invariant change.size_before == consumed(@steps[..at])
    invariant change.size_after == produced(@steps[..at])

    var patch = Patch<Int, Shared<K, V>>()
    for key in keys_at(@steps, at) {
      number = keys.get_or_insert(key, keys.size)
      patch[number] = if setting_at(@steps, at, key) is :set(value) {
        :set(Frozen.of((key, value)))
      } else {
        :clear
      }
    }

    change = match step {
      :retain(count, _) => change.retain(count, patch)
      :insert(elements, _) => change.insert(elements, values_set_by(patch))
      :delete(count) => change.delete(count)
    }
  }

  change
}

fn unshared<T: Copy + Owned, K: Key + Copy + Owned, V: Equal + Copy + Owned>(
  sequence: Sequence<T, Int, Shared<K, V>>,
) -> Sequence<T, K, V> fails LengthMismatch | TooLong {
  claim if succeeds { result.size() == sequence.size() }

  var content = Changeset<T, K, V>.new()
  runs = sequence.runs()
  for at, run in runs {
    invariant content.size_after == total_length(runs[..at])

    attributes = Map<K, V>.of(run.attributes.values(), each => each.value)
    content = content.insert(run.elements, attributes)
  }

  Sequence<T, K, V>.new().apply(content)
}

// What a copy of this sequence costs, counted in attributes.
fn Sequence.weight(self) -> i128 {
  @runs().sum(run => i128(1 + run.attributes.size + run.elements.size / elements_per_attribute))
}

// Whether composing would give the pieces that it makes no more than `limit` attributes in all.
fn Changeset.composes_within(self, next: Changeset<T, K, V>, limit: i128) -> Bool {
  var first = Reader { steps: @steps }, second = Reader { steps: next.steps }, left = limit
  while left >= 0 {
    match (first.peek(), second.peek()) {
      (:delete(count), _) => first.advance(count)
      (_, :insert(elements, _)) => second.advance(elements.size)
      (:end, _) | (_, :end) => return true
      (earlier, later) => {
        if later is :retain(_, patch) { left -= earlier.attribute_count() + patch.size }
        _ = advance_together(edit first, edit second)
      }
    }
  }

  false
}
