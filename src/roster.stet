// Numbers members from 0, in the order that they're met.

pub type Roster {
  pub readonly names: List<Text> = [],
  pub readonly numbers: Map<Text, Size> = Map(),
}
  claim every number, name in @names { @numbers.get(name) == number }
  claim every name, number in @numbers { number < @names.size and @names[number] == name }

pub fn Roster.new() -> Roster { Roster {} }

// Returns the member's number, which is a new one if they had none.
pub fn Roster.add(edit self, name: Str) -> Size {
  claim result < @names.size and @names[result] == name
  claim if (old @numbers).has(name) {
    @names == old @names
  } else {
    @names == old @names + [name] and result == old @names.size
  }

  claim every other: Text {
    other == name or @numbers.get(other) == (old @numbers).get(other)
  }

  number = @numbers.get_or_insert(name, @names.size)
  if number == @names.size { @names.push(name) }
  number
}
