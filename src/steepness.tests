import ./sections { Height }
import ./walks { place }

// A profile with 100 m at each of these grades.
fn bands_for(percents: [Int]) -> List<(Size, Size, Grade)> {
  var heights: List<Height> = [200_000]
  for percent in percents {
    for _ in 0..10 {
      heights.push(Height(heights[heights.size - 1] + percent * 10))
    }
  }

  route = Profile { step: 1000, heights, positions: List.filled(heights.size, place(0.0)) }
  bands(route).map(band => (band.first, band.last, band.grade))
}

test "bands change at 8%, 15% and 25%, uphill or down" {
  expect bands_for([0, -7, 8, 14, -15, 24, 25, -60])
    == [(0, 20, :gentle), (20, 40, :moderate), (40, 60, :steep), (60, 80, :very_steep)]
}

test "a long route is shaded from end to end" {
  expect bands_for(List.filled(401, 1)) == [(0, 4010, :gentle)]
}
