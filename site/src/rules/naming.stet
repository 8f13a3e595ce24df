// Keeps names apart. Two count as the same if only their capitals, their outer spaces or the
// lengths of their runs of spaces differ.
import unicode

fn name_key(name: Str) -> Text { unicode.name_key(unicode.words(name).join(" ")) }

pub spec fn are_alike(name: Str, other: Str) -> Bool { name_key(name) == name_key(other) }

spec fn is_new(name: Str, names: [Text]) -> Bool {
  every other in names { not are_alike(name, other) }
}

pub fn is_taken(name: Str, names: [Text]) -> Bool {
  claim result != is_new(name, names)

  key = name_key(name)
  names.any(other => name_key(other) == key)
}

// Adds a space and the lowest number, from `first`, that makes a name that isn't taken.
pub fn numbered(name: Str, first: Int, names: [Text]) -> Text {
  claim is_new(result, names)

  (keys, stem) = (Set.of(names.map(it => name_key(it))), unicode.trim(name))
  var number = first
  loop {
    candidate = "{stem} {number}"
    if not keys.has(name_key(candidate)) { return candidate }
    number += 1
  }
}

pub fn set_apart(name: Str, names: [Text]) -> Text {
  claim is_new(result, names)

  if is_taken(name, names) { numbered(name, 2, names) } else { name }
}

// The first to have a name keeps it, and each later one is numbered.
pub fn without_twins(names: [Text]) -> List<Text> {
  claim result.size == names.size
  claim every i in 0..names.size {
    every j in 0..i { not are_alike(result[i], result[j]) }
  }

  claim every i, name in names { result[i] == name or not is_new(name, names[..i]) }

  var apart: List<Text> = names, seen = Set<Text>()
  for done, name in names {
    invariant every key: Text {
      seen.has(key) == names[..done].any(it => name_key(it) == key)
    }

    // The names so far are apart, and one that was numbered is apart from those still to come.
    invariant every i in 0..done {
      every j in 0..i { not are_alike(apart[i], apart[j]) }
    }

    invariant every i in 0..done {
      apart[i] == names[i] or every j in done..names.size { not are_alike(apart[i], names[j]) }
    }

    if not seen.add(name_key(name)) { apart[done] = numbered(name, 2, apart) }
  }

  apart
}
