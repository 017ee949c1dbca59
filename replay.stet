// Applying a change copies the sequence, so a restart composes its entries first.
part of changeset

// Returns the sequence that all the entries make of the first one.
fn Ledger.replay(self, take sequence: Sequence<T, K, V>) -> Sequence<T, K, V> fails LengthMismatch {
  require @log.start == 0

  var waiting = Chain<T, K, V> {}
  for at in 0..@log.size() { waiting.push(@log.item(at).change) }
  for link in waiting.links { sequence = sequence.apply(link.change.value) }
  sequence
}
