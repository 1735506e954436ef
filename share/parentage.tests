import ./markers { Allele }

fn pair(first: Allele, second: Allele) -> Pair { Pair { first, second } }

test "a calf fits with one value from each parent, in either order" {
  expect examine(each(pair(1, 3), pair(3, 1)), pair(1, 2), pair(3, 4)) is :fits(1, 3)
  expect examine(pair(2, 4), pair(1, 2), pair(3, 4)) is :fits(2, 4)
}

test "both values can't come from the same parent" {
  expect examine(pair(1, 2), pair(1, 2), pair(3, 4)) is :not_dam
  expect examine(pair(3, 4), pair(1, 2), pair(3, 4)) is :not_sire
  expect examine(pair(5, 6), pair(1, 2), pair(3, 4)) is :neither
}

test "one value can't count for both parents" {
  expect examine(pair(1, 9), pair(1, 2), pair(1, 3)) is :not_together
}

test "a calf with the same value twice needs it from both parents" {
  expect examine(pair(1, 1), pair(1, 2), pair(3, 1)) is :fits(1, 1)
  expect examine(pair(1, 1), pair(1, 1), pair(3, 4)) is :not_dam
}

test "one marker that fails is enough, and is named" {
  same = pair(1, 2)
  parent = Profile {
    bm1824: same,
    bm2113: same,
    eth10: same,
    eth225: same,
    inra23: same,
    tgla227: same,
  }

  calf = Profile { ..parent, tgla227: pair(1, 3) }
  expect passes(parent, parent, parent) and not passes(calf, parent, parent)
  expect failing_markers(calf, parent, parent) == [Marker.tgla227]
}
