const opening = Piece { lane: 0, left: 0 }
const patch = Piece { lane: 1, left: 0 }

test "a scrap can be heard again after a patch, but two can't each lie over the other" {
  expect has_plan([[opening], [patch], [opening]], 2)
  expect not has_plan([[opening], [patch], [opening]], 1)
  expect not has_plan([[opening], [patch], [opening], [patch]], 9)
}

test "a scrap can't be in two places" {
  expect not has_plan([[opening], [patch], [Piece { ..opening, left: 1 }]], 9)
}
