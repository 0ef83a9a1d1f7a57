import random
import ./fixtures/states { state_with, today }
import ./model

// Each member is a letter, and "ab" is a's vouch for b.
fn network_of(founders: Str, vouches: Str) -> Network {
  pairs = vouches.words().map(vouch => (copy vouch[..1], copy vouch[1..]))
  Network(state_with(founders: founders.words().map(name => copy name), vouches: pairs), today)
}

test "support narrows at each person whom every chain needs" {
  network = network_of("f g", "fa ga ab ac bd cd de")
  expect network.bottlenecks("e") == ["d", "a"]
  expect network.bottlenecks("a").is_empty()
  expect network.chains("a") == [["f", "a"], ["g", "a"]]
}

test "support narrows to a founder who begins every chain" {
  network = network_of("f g", "fa fb fc ac bc")
  expect network.level("c") == :trusted and network.bottlenecks("c") == ["f"]
}

test "with no founders, nobody has support" {
  network = network_of("", "ab ba")
  expect network.level("a") == :newcomer
  expect network.chains("a").is_empty() and network.bottlenecks("a").is_empty()
}

test "levels, counts and bottlenecks match the model" (seed: u64) {
  var rng = random.new(seed)
  (founders, size) = (List.filled_by(1 + rng.below(3), at => at), 4 + rng.below(7))
  vouches = List.filled_by(rng.below(size * 3), _ => (Int(rng.below(size)), Int(rng.below(size))))
  expected = model.Community { founders, vouches }
  state = state_with(
    founders: founders.map(founder => "{founder}"),
    vouches: vouches.map(vouch => ("{vouch.0}", "{vouch.1}")),
  )

  network = Network(state, today)
  for member in 0..size {
    expect network.level("{member}").name == expected.level(member)
    expect network.bottlenecks("{member}") == expected.bottlenecks(member).map(each => "{each}")
    expect network.bottlenecks_by(network.dominators(), "{member}")
      == network.bottlenecks("{member}")
    expect founders.has(member) or network.chains("{member}").size == expected.chain_count(member)
  }
}
