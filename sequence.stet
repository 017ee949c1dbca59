part of changeset

// Elements that each have attributes. Two sequences are `==` if their elements and attributes are.
//
// It's stored as the change that makes it from nothing, so neighbors with the same attributes share
// one copy of them, and applying a change is just composing with it.
pub type Sequence<T: Copy + Owned, K: Key + Copy + Owned, V: Equal + Copy + Owned> {
  content: Changeset<T, K, V>,
}
  claim @content.size_before == 0
  claim every step in @content.steps { step is :insert(_, _) }

Sequence is Equal

// A stretch of neighboring elements that have the same attributes.
pub data Run<T, K: Key, V> { elements: [T], attributes: read Attributes<K, V> }

pub data Item<T, K: Key, V> { element: read T, attributes: read Attributes<K, V> }

pub fn Sequence.new() -> Sequence<T, K, V> { Sequence { content: Changeset.new() } }

// A sequence whose elements all have the same attributes.
pub fn Sequence.of(elements: [T], attributes: Attributes<K, V> = Map()) -> Sequence<T, K, V> {
  claim result.size() == elements.size
  claim every key: K {
    every index in 0..elements.size {
      identical(
        source(result.content.steps, index, key),
        :inserted(elements[index], attributes.get(key)),
      )
    }
  }

  claim never panics

  var content = Changeset<T, K, V>.new()
  content.add_insert(elements, attributes)
  Sequence { content }
}

// Returns the sequence that a change makes of this one. It fails unless the change is for a
// sequence of this size.
pub fn Sequence.apply(self, change: Changeset<T, K, V>) -> Sequence<T, K, V> fails LengthMismatch {
  claim fails == (change.size_before != @size())
  claim if succeeds { result.size() == change.size_after }
  claim if succeeds {
    composes(result.content.steps, @content.steps, change.steps, result.size())
  }

  claim never panics

  Sequence { content: @content.compose(change) }
}

pub fn Sequence.size(self) -> Size { @content.size_after }

// Returns one element and its attributes. It searches the runs, so use `runs` to visit them all.
pub fn Sequence.get(self, index: Int) -> Item<T, K, V>? {
  claim (result is not none) == (0 <= index < @size())
  claim if result is some(item) {
    every key: K {
      identical(
        source(@content.steps, index, key),
        :inserted(item.element, item.attributes.get(key)),
      )
    }
  }

  claim never panics

  var start = 0
  for at, step in @content.steps {
    invariant start == produced(@content.steps[..at]) and not 0 <= index < start

    Run { elements, attributes } = step.as_run()
    if start <= index < start + elements.size {
      proof sources_of_step(@content.steps, at)
      return Item { element: elements[index - start], attributes }
    }

    start += elements.size
  }

  none
}

// Returns a copy of the elements, without their attributes.
pub fn Sequence.elements(self) -> List<T> {
  claim result.size == @size() and starts_with_elements(@content.steps, result)
  claim never panics

  var all = List<T>()
  for at, step in @content.steps {
    invariant all.size == produced(@content.steps[..at])
    invariant starts_with_elements(@content.steps, all)

    proof sources_of_step(@content.steps, at)
    all.extend(step.as_run().elements)
  }

  all
}

// Returns the runs in order. None is empty, and no two neighbors have the same attributes.
pub fn Sequence.runs(self) -> List<Run<T, K, V>> {
  claim total_length(result) == @size() and starts_with_runs(@content.steps, result)
  claim every run in result { run.elements.size > 0 }
  claim every at in 1..result.size { result[at - 1].attributes != result[at].attributes }
  claim never panics

  runs = @content.steps.map(step => step.as_run())
  proof runs_follow_steps(@content.steps, runs)
  runs
}

// The change that makes this sequence from an empty one, for saving or sending it.
pub fn Sequence.as_change(self) -> read Changeset<T, K, V> { @content }

fn Step.as_run(self) -> Run<T, K, V> {
  :insert(elements, attributes) = self else panic("a change to an empty sequence only inserts")
  Run { elements, attributes }
}
