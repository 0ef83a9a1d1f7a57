// The founder 0 vouches for 1, who vouches for 2 and 3, and 2 vouches for 3.
const web = Web { founder_count: 1, sponsors: [[], [0], [1], [1, 2]] }

test "false, repeated and dependent chains aren't confirmed" {
  expect confirms_chains(web, 3, [[0, 1, 2]])
  expect not confirms_chains(web, 3, [[0, 2]]) and not confirms_chains(web, 3, [[1, 2]])
  expect not confirms_chains(web, 1, [[0], [0]])
  expect not confirms_chains(web, 3, [[0, 1], [0, 1, 2]])
}

test "a circle that hides a supporter or holds a founder isn't confirmed" {
  expect confirms_circle(web, 3, Circle { is_inside: [false, false, true, true], supporters: [1] })
  expect not confirms_circle(web, 3, Circle {
    is_inside: [false, false, false, true],
    supporters: [1],
  })

  expect not confirms_circle(web, 3, Circle { is_inside: [true, true, true, true], supporters: [] })
}
