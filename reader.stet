// Two changes rarely end their steps at the same places, so walking them side by side means taking
// part of a step at a time. A Reader does that without copying what's left of the step.
part of changeset

// `offset` counts the elements of `steps[index]` that have been read.
type Reader<T, K: Key, V> { steps: [Step<T, K, V>], index: Size = 0, offset: Size = 0 }

// The unread part of a step.
type Piece<T, K: Key, V> =
  | retain(Size, read Patch<K, V>)
  | insert([T], read Attributes<K, V>)
  | delete(Size)
  | end

fn Reader.peek(self) -> Piece<T, K, V> {
  step = @steps.get(@index) else return :end
  match step {
    :retain(count, patch) => :retain(count - @offset, patch)
    :insert(elements, attributes) => :insert(elements[@offset..], attributes)
    :delete(count) => :delete(count - @offset)
  }
}

// Passes over `count` elements of the piece that `peek` returns.
fn Reader.advance(edit self, count: Size) {
  @offset += count
  if @offset == @steps[@index].length() { (@index, @offset) = (@index + 1, 0) }
}

// Moves both readers to the end of the shorter piece, and returns its length.
fn advance_together<T, K: Key, V>(edit one: Reader<T, K, V>, edit other: Reader<T, K, V>) -> Size {
  count = min(one.piece_length(), other.piece_length())
  one.advance(count)
  other.advance(count)
  count
}

fn Reader.piece_length(self) -> Size { @steps[@index].length() - @offset }

fn Step.length(self) -> Size {
  match self {
    :retain(count, _) | :delete(count) => count
    :insert(elements, _) => elements.size
  }
}
