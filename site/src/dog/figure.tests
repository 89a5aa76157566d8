import ./build { Breed }
import ./pose { Nap }

const greyhound = Breed.greyhound.build

fn span(build: Build, part: Part) -> F64 {
  figure = Figure(build, Nap.big_stretch.pose())
  ribbon = figure.ribbon(part)
  (ribbon.at(ribbon.end(), 0.0) - ribbon.at(0.0, 0.0)).length()
}

fn body_depth(build: Build, along: F64) -> F64 {
  figure = Figure(build, Nap.big_stretch.pose())
  (figure.ribbon(:body).at(along, 1.0) - figure.ribbon(:body).at(along, -1.0)).length()
}

test "each setting of the build changes its own part" {
  expect span(Build { ..greyhound, legs: 100 }, :near_fore) > span(greyhound, :near_fore)
  expect span(Build { ..greyhound, legs: 100 }, :far_hind) > span(greyhound, :far_hind)
  expect span(Build { ..greyhound, neck: 100 }, :body) > span(greyhound, :body)
  expect span(Build { ..greyhound, snout: 100 }, :head) > span(greyhound, :head)
  expect span(Build { ..greyhound, tail: 100 }, :tail) > span(greyhound, :tail)
  expect span(Build { ..greyhound, ears: :pricked }, :ear) > span(greyhound, :ear)
  expect body_depth(Build { ..greyhound, chest: 100 }, 3.0) > body_depth(greyhound, 3.0)
  expect body_depth(Build { ..greyhound, weight: 100 }, 2.0) > body_depth(greyhound, 2.0)
}

test "a stretched greyhound is about 100 units from nose to rump" {
  figure = Figure(greyhound, Nap.big_stretch.pose())
  expect (figure.ribbon(:head).at(4.0, 0.0) - figure.ribbon(:body).at(0.0, 0.0)).length()
    .is_near(100.0, 3.0)
}
