import ../rules/samples { pool_in_whelks, settled_pool }

test "a larger crab or shell is drawn larger" {
  tableau = at_rest(settled_pool())
  for i in 1..9 {
    expect tableau.crabs[i].spot.scale < tableau.crabs[i - 1].spot.scale
    expect tableau.shells[i].spot.scale < tableau.shells[i - 1].spot.scale
  }
}

test "a shell is drawn at its own size, and only a cramped crab is drawn larger than its shell" {
  tableau = at_rest(pool_in_whelks([30; 9], [26, 27, 28, 29, 30, 33, 34, 36, 37]))
  for i in 1..9 {
    expect tableau.shells[i].spot.scale > tableau.shells[i - 1].spot.scale
  }

  for i in 0..9 {
    expect (tableau.crabs[i].spot.scale > tableau.shells[i].spot.scale) == (i < 4)
  }
}
