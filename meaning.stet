// The terms that the claims are written in. None of this is compiled.
part of changeset

// The number of elements that these steps take from the sequence before the change.
spec fn consumed<T, K: Key, V>(steps: [Step<T, K, V>]) -> Int {
  claim result >= 0

  steps.sum(step => if step is :insert(_, _) { 0 } else { step.length() })
}

// The number of elements that they put in the sequence after it.
spec fn produced<T, K: Key, V>(steps: [Step<T, K, V>]) -> Int {
  claim result >= 0

  steps.sum(step => if step is :delete(_) { 0 } else { step.length() })
}
