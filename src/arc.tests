import random
import vectors { vec2 }
import ./helpers/designs { anywhere }

test "an arc is followed closely and the right way, however it's given" {
  var rng = random.new(1)
  for _ in 0..300 {
    center = vec2(anywhere(edit rng, -9e5, 9e5), anywhere(edit rng, -100, 100))
    radius = 10.0.pow(anywhere(edit rng, -1, 4))
    (start, sweep) = (anywhere(edit rng, -720, 720), anywhere(edit rng, 1, 359))
    [from, to] = [start, start + sweep].map(angle => {
      center + vec2(angle.to_radians().cos(), angle.to_radians().sin()) * radius
    }) else panic("there are two ends")

    bulge = (sweep / 4.0).to_radians().tan()
    backward = bulging(to, from, -bulge).map(points => points.reversed())
    for way in [around(center, radius, start, start + sweep), bulging(from, to, bulge), backward] {
      spokes = (way else panic("it's on the sheet")).map(point => point - center)
      expect (spokes[0] + center - from).length() < 1e-6

      var turned = 0.0
      for i in 1..spokes.size {
        (a, b) = (spokes[i - 1], spokes[i])
        expect (b.length() - radius).abs() < 1e-6 and radius - a.mix(b, 0.5).length() < 0.004001
        turned += a.cross(b).atan2(a.dot(b)).to_degrees()
      }

      expect (turned - sweep).abs() < 1e-4
    }
  }
}

test "angles that are a whole turn apart make a circle, whatever their decimals" {
  start = F64(each(0..40)) / 10.0
  expect around(vec2(0.0, 0.0), 5, start, start + 360.0) is some(points) and points.size > 80
}

test "an arc that leaves the sheet has no points" {
  expect around(vec2(999_999.0, 0.0), each(2.0, 1e300), 270, 90) is none
  expect bulging(vec2(0.0, 0.0), vec2(9.0, 0.0), each(1e7, -1e30, 1e300, 1e308)) is none
}
