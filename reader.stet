// Two changes rarely end their steps at the same places, so walking them side by side means taking
// part of a step at a time. A Reader does that without copying what's left of the step.
part of changeset

// `offset` counts the elements of `steps[index]` that have been read.
type Reader<T, K: Key, V> { steps: [Step<T, K, V>], index: Size = 0, offset: Size = 0 }
  claim every step in @steps { step.length() > 0 }
  claim if @index < @steps.size {
    @offset < @steps[@index].length()
  } else {
    @index == @steps.size and @offset == 0
  }

// The unread part of a step.
type Piece<T, K: Key, V> =
  | retain(Size, read Patch<K, V>)
  | insert([T], read Attributes<K, V>)
  | delete(Size)
  | end

fn Piece.attribute_count(self) -> Size {
  match self {
    :retain(_, patch) => patch.size
    :insert(_, attributes) => attributes.size
    :delete(_) | :end => 0
  }
}

fn Reader.peek(self) -> Piece<T, K, V> {
  claim match (result, @steps.get(@index)) {
    (:retain(count, patch), :retain(whole, its_patch)) =>
      count == whole - @offset and identical(patch, its_patch)
    (:insert(elements, attributes), :insert(whole, its_attributes)) =>
      elements.size == whole.size - @offset and identical(attributes, its_attributes)
    (:delete(count), :delete(whole)) => count == whole - @offset
    (:end, none) => true
    else => false
  }

  claim match result {
    :retain(count, _) =>
      @consumed() + count <= consumed(@steps) and @produced() + count <= produced(@steps)
    :insert(elements, _) =>
      @consumed() <= consumed(@steps) and @produced() + elements.size <= produced(@steps)
    :delete(count) => @consumed() + count <= consumed(@steps) and @produced() <= produced(@steps)
    :end => @consumed() == consumed(@steps) and @produced() == produced(@steps)
  }

  claim if result is :retain(count, _) | :delete(count) {
    every origin in @consumed()..@consumed() + count {
      retains(@steps, origin) == (result is :retain(_, _))
    }
  }

  claim every key: K {
    every index in @produced()..@produced() + result.produced() {
      identical(source(@steps, index, key), match result {
        :retain(_, patch) => :retained(@consumed() + index - @produced(), patch.get(key))
        :insert(elements, attributes) =>
          :inserted(elements[index - @produced()], attributes.get(key))
        else => :nowhere
      })
    }
  }

  claim every index in @produced()..@produced() + result.produced() {
    place(@steps, index)
      == @consumed() + if result is :retain(_, _) { index - @produced() } else { 0 }
  }

  step = @steps.get(@index) else return :end
  proof sources_of_step(@steps, @index)
  match step {
    :retain(count, patch) => :retain(count - @offset, patch)
    :insert(elements, attributes) => :insert(elements[@offset..], attributes)
    :delete(count) => :delete(count - @offset)
  }
}

// Passes over `count` elements of the piece that `peek` returns.
fn Reader.advance(edit self, count: Size) {
  require @index < @steps.size and count <= @piece_length()
  claim @has_advanced(old self, count)

  @offset += count
  if @offset == @steps[@index].length() { (@index, @offset) = (@index + 1, 0) }
}

// Moves both readers to the end of the shorter piece, and returns its length.
fn advance_together<T, K: Key, V>(edit one: Reader<T, K, V>, edit other: Reader<T, K, V>) -> Size {
  require one.index < one.steps.size and other.index < other.steps.size
  claim result == min((old one).piece_length(), (old other).piece_length())
  claim one.has_advanced(old one, result) and other.has_advanced(old other, result)
  claim one.index + other.index > old one.index + old other.index

  count = min(one.piece_length(), other.piece_length())
  one.advance(count)
  other.advance(count)
  count
}

fn Reader.piece_length(self) -> Size {
  require @index < @steps.size

  @steps[@index].length() - @offset
}

fn Step.length(self) -> Size {
  match self {
    :retain(count, _) | :delete(count) => count
    :insert(elements, _) => elements.size
  }
}

// How far the reader has got in the sequence before the change.
spec fn Reader.consumed(self) -> Int {
  opaque
  consumed(@steps[..@index]) + if @steps.get(@index) is :insert(_, _) { 0 } else { @offset }
}

// How far it has got in the sequence after the change.
spec fn Reader.produced(self) -> Int {
  opaque
  produced(@steps[..@index]) + if @steps.get(@index) is :delete(_) { 0 } else { @offset }
}

spec fn Reader.has_advanced(self, earlier: Reader<T, K, V>, count: Int) -> Bool {
  step = earlier.steps.get(earlier.index) else return false
  identical(@steps, earlier.steps)
    and @index == earlier.index + (if count == step.length() - earlier.offset { 1 } else { 0 })
    and @consumed() == earlier.consumed() + (if step is :insert(_, _) { 0 } else { count })
    and @produced() == earlier.produced() + (if step is :delete(_) { 0 } else { count })
    and @consumed() <= consumed(@steps)
    and @produced() <= produced(@steps)
}

spec fn Piece.produced(self) -> Int {
  match self {
    :retain(count, _) => count
    :insert(elements, _) => elements.size
    :delete(_) | :end => 0
  }
}
