test "the shell is a disc of radius 1" {
  expect shell_sites.all(site => position(site).length() <= 1.000001)
  expect rim_sites.all(site => position(site).length() > 0.95)
  expect position(center).length() == 0.0
}

test "neighbors are side by side, and lead back" {
  for site in shell_sites {
    for direction in Direction.all {
      next = neighbor(site, direction) else {
        expect is_on_rim(site)
        continue
      }

      expect 0.03 < (position(next) - position(site)).length() < 0.07
      expect neighbor(next, direction.turned(3)) == site
    }
  }
}

test "a cell is found at its own position" {
  for site in shell_sites {
    if not is_on_rim(site) { expect site_at(position(site)) == site }
  }
}

test "a point outside the shell finds the rim on its side" {
  for degrees in 0..360 {
    site = site_at(heading(F64(degrees)).scale(3.0))
    expect is_on_rim(site) and position(site).dot(heading(F64(degrees))) > 0.95
  }
}
