// Keeps names apart, so that a list of things to move can't be read in two ways.
import unicode
import ./item { Name }

// Two names look alike if they differ only in case, in spacing or in characters that aren't drawn.
pub fn look_of(name: Str) -> Text {
  drawn = unicode.split_where(name, unicode.is_default_ignorable).join("")
  unicode.words(unicode.name_key(drawn)).join(" ")
}

pub fn looks_blank(name: Str) -> Bool { look_of(name).is_empty() }

pub fn is_among(name: Str, names: [Name]) -> Bool {
  claim result == names.any(other => look_of(other) == look_of(name))

  look = look_of(name)
  names.any(other => look_of(other) == look)
}

// Such as "Cart", or "Cart 2" if there's a cart already.
pub fn free_name(label: Name, taken: [Name]) -> Name {
  claim not is_among(result, taken)
  claim result == label or is_among(label, taken)

  var name = copy label, number = 1
  while is_among(name, taken) {
    number += 1
    name = "{label.first_bytes(50)} {number}"
  }

  name
}

spec fn is_repeat(names: [Name], i: Int) -> Bool {
  any earlier in 0..i { look_of(names[earlier]) == look_of(names[i]) }
}

// Numbers each name that looks like an earlier one, without taking a later one's.
pub fn told_apart(names: [Name]) -> List<Name> {
  claim result.size == names.size
  claim every later in 0..result.size {
    every earlier in 0..later { look_of(result[earlier]) != look_of(result[later]) }
  }

  claim every i, name in names { result[i] == name or is_repeat(names, i) }

  var apart: List<Name> = names
  for i, name in names {
    invariant apart.size == names.size
      and every later in i..names.size { apart[later] == names[later] }

    // A numbered name is unlike any that's still to come, so only real repeats are changed.
    invariant every done in 0..i {
      apart[done] == names[done]
        or (is_repeat(names, done)
          and every later in i..names.size { look_of(apart[done]) != look_of(names[later]) })
    }

    if is_among(name, apart[..i]) { apart[i] = free_name(name, apart) }
  }

  apart
}
