// The people's names, each with its position.

pub type Roster { pub readonly names: List<Text> = [], positions: Map<Text, Size> = Map() }
  claim every i, name in @names { @positions.get(name) == i }
  claim every name, i in @positions { @names.get(i) == name }

pub type RepeatedName { pub name: Text }

pub spec fn are_distinct(names: [Text]) -> Bool {
  every j in 0..names.size {
    every i in 0..j { names[i] != names[j] }
  }
}

pub fn Roster.of(names: [Text]) -> Roster fails RepeatedName {
  claim succeeds == are_distinct(names)
  claim if succeeds { result.names == names }

  var positions = Map<Text, Size>()
  for at, name in names {
    invariant every known, i in positions { i < at and names[i] == known }

    if positions.has(name) { fail RepeatedName { name } }
    positions[name] = at
  }

  Roster { names, positions }
}

pub fn Roster.find(self, name: Str) -> Size? {
  claim if result is some(at) { at < @names.size }
  claim every i in 0..@names.size { (@names[i] == name) == (result == i) }

  @positions.get(name)
}
