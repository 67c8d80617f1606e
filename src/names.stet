// The names in a mapping, and the failure for a mistake in one.

pub type Name = Text
  where not it.is_blank(), "can't be blank",
    not it.char_list().any(c => c.is_unsafe_to_print()), "can't have a control character"

pub type NameList = List<Name> where not it.is_empty(), "can't be empty"

pub data InvalidMapping { message: Text }

// Numbers the things of one kind, such as the precincts, in the order they're declared.
pub type Names { kind: Text, positions: Map<Text, Size> }

pub fn Names.new(kind: Str, names: [Text]) -> Names {
  var positions = Map<Text, Size>()
  for at, name in names {
    if positions.has(name) {
      fail InvalidMapping { message: "{kind} \"{name}\" is listed twice" }
    }

    positions[name] = at
  }

  Names { kind, positions }
}

pub fn Names.find(self, name: Str) -> Size? { @positions.get(name) }

// Looks up a list of names. `owner` says whose list it is, for the message.
pub fn Names.find_all(self, names: [Text], owner: Str) -> List<Size> {
  var found = Set<Size>()
  for name in names {
    at = @find(name)
      else fail InvalidMapping { message: "{owner} lists an unknown {@kind}, \"{name}\"" }
    if found.has(at) {
      fail InvalidMapping { message: "{owner} lists {@kind} \"{name}\" twice" }
    }

    _ = found.add(at)
  }

  found.keys()
}
