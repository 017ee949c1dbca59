// What patches do to attributes, and to each other.
part of changeset

fn patched<K: Key + Copy, V: Copy>(
  attributes: Attributes<K, V>,
  patch: Patch<K, V>,
) -> Attributes<K, V> {
  claim every key: K {
    identical(result.get(key), value_after(attributes.get(key), patch.get(key)))
  }

  var updated = copy attributes
  for key, setting in patch {
    match setting {
      :set(value) => updated[key] = value
      :clear => updated.swap_remove(key)
    }
  }

  updated
}

// One patch that does what two do in turn.
fn composed_patch<K: Key + Copy, V: Copy>(first: Patch<K, V>, second: Patch<K, V>) -> Patch<K, V> {
  claim every key: K {
    identical(result.get(key), if second.has(key) { second.get(key) } else { first.get(key) })
  }

  var both = copy first
  for key, setting in second { both[key] = setting }
  both
}

// The patch that brings back the `original` attributes. It leaves out any that `patch` didn't
// really change, so that an undo can't overwrite someone else's later setting of those.
fn inverse_patch<K: Key + Copy, V: Equal + Copy>(
  patch: Patch<K, V>,
  original: Attributes<K, V>,
) -> Patch<K, V> {
  claim every key: K {
    identical(
      value_after(value_after(original.get(key), patch.get(key)), result.get(key)),
      original.get(key),
    )
  }

  var inverse = Patch<K, V>()
  for key, setting in patch {
    restoring: Setting<V> = if original.get(key) is some(value) { :set(value) } else { :clear }
    if restoring != setting { inverse[key] = restoring }
  }

  inverse
}

// The part of a losing patch that's about attributes which the winning one leaves alone.
fn uncontested<K: Key + Copy, V: Copy>(losing: Patch<K, V>, winning: Patch<K, V>) -> Patch<K, V> {
  claim every key: K {
    identical(result.get(key), if winning.has(key) { none } else { losing.get(key) })
  }

  losing.filter((key, _) => not winning.has(key))
}
