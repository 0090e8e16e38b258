import ./shells { Species }

// Duchess dreams of a heavy, round, spiky shell, and is fussy about its shape.
fn duchess_on(species: Species, size: Size) -> Opinion {
  opinion_of(:duchess, 30, Shell { species, tint: :rose, size })
}

test "the fit follows the room to spare" {
  sizes: List<Size> = [27, 28, 29, 30, 33, 34, 36, 37]
  fits = sizes.map(size => duchess_on(:murex, size).fit)
  expect fits == [:bursting, :tight, :tight, :snug, :snug, :roomy, :roomy, :huge]
  expect sizes.map(size => duchess_on(:murex, size).hearts) == [4, 6, 6, 10, 10, 8, 8, 4]
}

test "each feature that a crab likes is a heart, and the one that it's fussy about is two" {
  expect duchess_on(:auger, 30).hearts == 6
  expect duchess_on(:miter, 30).hearts == 7
  expect duchess_on(:wentletrap, 30).hearts == 7
  expect duchess_on(:crown, 30).hearts == 8
}

test "a crab prefers more hearts, and stays put on a tie" {
  expect duchess_on(:miter, 30).beats(duchess_on(:murex, 29))
  expect not duchess_on(:auger, 30).beats(duchess_on(:murex, 29))
}

test "even a bursting crab refuses a dream shell that it can't enter or carry" {
  home = duchess_on(:auger, 20)
  expect duchess_on(:murex, 36).beats(home)
  expect not duchess_on(:murex, 37).beats(home)
  expect not duchess_on(:murex, 29).beats(home)
}
