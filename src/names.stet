// The names in a mapping, and the failure for a mistake in one.

pub type Name = Text
  where not it.is_blank(), "can't be blank",
    not it.chars.any(c => c.is_unsafe_to_print()), "can't have a control character"

pub type NameList = List<Name> where not it.is_empty(), "can't be empty"

pub data InvalidMapping { message: Text }

// Numbers the things of one kind, such as the precincts, in the order they're declared.
pub type Names {
  kind: Text,
  positions: Map<Text, Size>,
  pub readonly declared: ProofOnly<List<Text>>,
}
  claim every at, name in @declared { @positions.get(name) == at }
  claim every name, at in @positions { @declared.get(at) == name }

pub spec fn has_no_repeats<T: Exact + Equal>(items: [T]) -> Bool {
  every later in 0..items.size {
    every earlier in 0..later { items[earlier] != items[later] }
  }
}

pub fn Names.new(kind: Str, names: [Text]) -> Names {
  claim succeeds == has_no_repeats(names)
  claim if succeeds { result.declared == names }

  var positions = Map<Text, Size>()
  for at, name in names {
    invariant every known, position in positions { position < at and names[position] == known }

    if positions.has(name) {
      fail InvalidMapping { message: "{kind} \"{name}\" is listed twice" }
    }

    positions[name] = at
  }

  Names { kind, positions, declared: proof_only(names) }
}

pub fn Names.find(self, name: Str) -> Size? { @positions.get(name) }

// Looks up a list of names. `owner` says whose list it is, for the message.
pub fn Names.find_all(self, names: [Text], owner: Str) -> List<Size> {
  claim if succeeds {
    has_no_repeats(result)
      and result.size == names.size
      and every at, position in result { @declared.get(position) == names[at] }
  }

  claim if succeeds {
    every position, name in @declared { result.has(position) == names.has(name) }
  }

  var found = Set<Size>()
  for index, name in names {
    invariant found.size == index
    invariant every done, position in found.keys() { @declared.get(position) == names[done] }

    at = @find(name)
      else fail InvalidMapping { message: "{owner} lists an unknown {@kind}, \"{name}\"" }
    if found.has(at) {
      fail InvalidMapping { message: "{owner} lists {@kind} \"{name}\" twice" }
    }

    _ = found.add(at)
  }

  found.keys()
}
