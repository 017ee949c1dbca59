part of changeset

// A list that can forget its first items. The rest keep their indexes.
type Tail<T: Copy + Owned> {
  // The index of the first item that's kept.
  start: Size = 0,
  kept: Deque<T> = Deque(),

  // What `start` was when `kept` last gave back its spare room.
  shrunk_at: Size = 0,

  // Every item that it has ever had. This is only for claims, and takes no memory.
  all: ProofOnly<List<T>> = proof_only([]),
}
  claim @all.size == @start + @kept.size and @all.size <= max_size
  claim every at in @start..@all.size { identical(@all[at], @kept[at - @start]) }

// How many items it has ever had.
fn Tail.size(self) -> Size { @start + @kept.size }

fn Tail.item(self, at: Size) -> read T {
  require @start <= at < @size()
  claim identical(result, @all[at])

  @kept[at - @start]
}

fn Tail.push(edit self, take item: T) {
  require @size() < max_size
  claim identical(@all, old @all + [item]) and @start == old @start

  @all = proof_only(@all + [item])
  @kept.push_back(item)
}

fn Tail.forget_before(edit self, end: Size) {
  require end <= @size()
  claim identical(@all, old @all) and @start == max(old @start, end)
  claim if end <= old @start { identical(self, old self) }

  if end <= @start { return }
  for _ in @start..end { @kept.pop_front() }
  @start = end

  // Shrinking moves every item that's kept, so it waits until more than that many have gone.
  if @start - @shrunk_at > @kept.size {
    @kept.shrink_to_fit()
    @shrunk_at = @start
  }
}
