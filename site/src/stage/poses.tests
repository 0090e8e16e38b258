import ../rules/samples { settled_pool }

test "a larger crab or shell is drawn larger" {
  tableau = at_rest(settled_pool())
  for i in 1..9 {
    expect tableau.crabs[i].spot.scale < tableau.crabs[i - 1].spot.scale
    expect tableau.shells[i].spot.scale < tableau.shells[i - 1].spot.scale
  }
}
