import ./bubble

test "a number gives the same garden each time, and another number a different one" {
  expect Garden.new(5).twigs == Garden.new(5).twigs
  expect Garden.new(5).twigs != Garden.new(6).twigs
}

test "the bubble has room at the start, along the way and down to each cap" (number: Number) {
  garden = Garden.new(number)
  var places = garden.way.map(point => point.at) + [start]
  for post in garden.posts {
    for rise in 8..=21 { places.push(post.cap() + vec2(0.0, F64(rise))) }
  }

  for twig in garden.twigs {
    expect places.all(at => (twig.nearest_point(at) - at).length() > bubble.radius + 2.0)
  }
}

// A landing is judged by the cap alone, which is only fair if the bubble can touch nothing else.
test "no twig reaches a bubble that has come down anywhere on a cap" (number: Number) {
  garden = Garden.new(number)
  for post in garden.posts {
    for across in -6..=6 {
      at = post.cap() + vec2(F64(across), 7.5)
      expect garden.twigs.all(twig => (twig.nearest_point(at) - at).length() > bubble.radius)
    }
  }
}

test "the breeze alone is never too fast for cracked ice" (
  number: Number,
  x: u16,
  y: u8,
  time: u16,
) {
  expect Garden.new(number).wind(vec2(F64(x), F64(y)), F64(time)).length() < 3.0
}

test "the way leads from the start to each post in turn, in short steps" (number: Number) {
  garden = Garden.new(number)
  var last = start
  for point in garden.way {
    expect point.at.x > last.x and (point.at - last).length() < 4.0
    expect garden.posts.all(post => (post.nearest_point(point.at) - point.at).length() > 10.0)
    expect snow_depth + 10.0 < point.at.y < height - 10.0
    last = point.at
  }

  for post in garden.posts {
    expect garden.way.any(point => (point.at - post.cap() - vec2(0.0, 21.0)).length() < 0.001)
  }
}

test "there are twigs above and below the way to each post" (number: Number) {
  twigs = Garden.new(number).twigs
  for goal in Goal.all {
    before = twigs.filter(twig => goal.x - 110.0 < twig.to.x < goal.x)
    expect before.any(twig => twig.to.y < 30.0) and before.any(twig => twig.to.y > 60.0)
  }
}

test "the nearest point of a twig is along it, or at an end" {
  twig = Twig { from: vec2(0.0, 0.0), to: vec2(4.0, 0.0), order: 0 }
  expect twig.nearest_point(vec2(1.0, 9.0)) == vec2(1.0, 0.0)
  expect twig.nearest_point(vec2(7.0, 1.0)) == twig.to
}

test "the nearest point of a post is on its side, its corner or its cap" {
  post = Post { goal: :near, top: 20.0 }
  expect post.nearest_point(vec2(100.0, 12.0)) == vec2(109.0, 12.0)
  expect post.nearest_point(vec2(130.0, 30.0)) == vec2(121.0, 20.0)
  expect post.nearest_point(vec2(113.0, 30.0)) == vec2(113.0, 20.0)
}
