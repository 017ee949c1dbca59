// Helpers for reading and copying the attributes that steps carry.
part of changeset

// What `steps[at]` does to one attribute, where an inserted value counts as a `:set`. It's none if
// there's no such step, or it doesn't name that key.
fn setting_at<T, K: Key, V>(steps: [Step<T, K, V>], at: Int, key: K) -> Setting<read V>? {
  match try steps.get(at) {
    :retain(_, patch) => if try patch.get(key) is :set(value) { :set(value) } else { :clear }
    :insert(_, attributes) => :set(try attributes.get(key))
    :delete(_) => none
  }
}

// The keys that `steps[at]` names, if there is such a step.
fn keys_at<T, K: Key + Copy, V>(steps: [Step<T, K, V>], at: Int) -> List<K> {
  claim every key: K { result.has(key) == (setting_at(steps, at, key) is not none) }

  match steps.get(at) {
    :retain(_, patch) => patch.keys()
    :insert(_, attributes) => attributes.keys()
    else => []
  }
}

// The attributes that a patch gives an element which has none.
fn values_set_by<K: Key + Copy, V: Copy>(patch: Patch<K, V>) -> Attributes<K, V> {
  claim every key: K {
    identical(result.get(key), value_after(none, patch.get(key)))
  }

  var attributes = Attributes<K, V>()
  for key, setting in patch {
    if setting is :set(value) { attributes[key] = value }
  }

  attributes
}

// A plain copy of a Map keeps the room of every entry that it ever had, and so would each piece
// that its step is later cut into. This one costs only what the Map holds now.
fn compact<K: Key + Copy, V: Copy>(map: Map<K, V>) -> Map<K, V> {
  claim same_entries(result, map)

  map.filter((_, _) => true)
}
