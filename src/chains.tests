import random
import ./model

fn web_of(founder_count: Size, size: Size, vouches: [(Int, Int)]) -> Web {
  var sponsors = List.filled(size, List<Size>())
  for (sponsor, member) in vouches { sponsors[member].push(sponsor) }
  Web { founder_count, sponsors }
}

test "each founder's own vouch is one chain" {
  expect find(web_of(2, 3, [(0, 2), (1, 2)]), 2, 9) == [[0], [1]]
}

test "a founder's vouch doesn't count again because another founder vouches for them" {
  expect find(web_of(2, 3, [(0, 1), (1, 2)]), 2, 9) == [[1]]
}

test "chains may begin at the same founder" {
  expect find(web_of(1, 3, [(0, 1), (0, 2), (1, 2)]), 2, 9) == [[0], [0, 1]]
}

test "chains that share an intermediate member count once" {
  web = web_of(2, 6, [(0, 2), (1, 2), (2, 3), (2, 4), (3, 5), (4, 5)])
  expect find(web, 5, 9).size == 1
}

test "a ring has no chains of its own, and one from an outside sponsor" {
  ring: List<(Int, Int)> = [(2, 3), (3, 2), (2, 4), (4, 2), (3, 4), (4, 3)]
  member = each(2..5)
  expect find(web_of(1, 5, ring + [(0, 1)]), member, 9).is_empty()
  expect find(web_of(1, 5, ring + [(0, 1), (1, 2), (1, 3), (1, 4)]), member, 9).size == 1
}

test "the shortest chain gives way to two longer ones" {
  shortest: List<(Int, Int)> = [(0, 1), (1, 2), (2, 3), (3, 10)]
  left: List<(Int, Int)> = [(1, 4), (4, 5), (5, 6), (6, 10)]
  right: List<(Int, Int)> = [(0, 7), (7, 8), (8, 9), (9, 3)]
  web = web_of(1, 11, shortest + left + right)
  expect find(web, 10, 1) == [[0, 1, 2, 3]]
  expect find(web, 10, 9) == [[0, 1, 4, 5, 6], [0, 7, 8, 9, 3]]
}

test "the chains are real, independent and as many as the model finds" (seed: u64) {
  var rng = random.new(seed)
  (founder_count, size) = (1 + rng.below(3), 4 + rng.below(8))
  vouches = List.filled_by(rng.below(size * 3), _ => (Int(rng.below(size)), Int(rng.below(size))))
  community = model.Community { founders: List.filled_by(founder_count, at => at), vouches }
  for member in founder_count..size {
    found = find(web_of(founder_count, size, vouches), member, size)
      .map(chain => chain.map(link => Int(link)) + [member])

    expect found.size == community.chain_count(member)
    for at, chain in found {
      expect community.all_chains(member).has(chain)
      expect found[..at].all(other => model.are_independent(chain, other))
    }
  }
}
