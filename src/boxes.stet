// Finds room for labels, so that none covers another. Lengths are pixels, and y grows downward.

pub const height = 40
const gap = 6

// How far a label's pole stays from its corner.
const inset = 16

pub data Spot { left: Int, right: Int, top: Int }

// A label of this width, whose pole stands at `pole`.
pub data Request { pole: Int, width: Size }

pub spec fn are_apart(a: Spot, b: Spot) -> Bool {
  a.right < b.left or b.right < a.left or a.top + height < b.top or b.top + height < a.top
}

fn Spot.crowds(self, other: Spot) -> Bool {
  @left < other.right + gap
    and other.left < @right + gap
    and (@top - other.top).abs() < height + gap
}

// Gives each label a spot between `min_x` and `max_x`, with earlier ones nearer to the ground.
// `skyline` gives the y that a label has to stay above, between two values of x.
pub fn arrange(
  requests: [Request],
  min_x: Int,
  max_x: Int,
  skyline: fn(Int, Int) -> Int,
) -> List<Spot> {
  claim result.size == requests.size
  claim every at, spot in result { spot.right - spot.left == requests[at].width }
  claim every later in 0..result.size {
    every earlier in 0..later { are_apart(result[earlier], result[later]) }
  }

  var spots = List<Spot>()
  for request in requests {
    left = best_left(request, requests, min_x, max_x)
    right = left + request.width
    spots.push(raised(Spot { left, right, top: skyline(left, right) - height }, spots))
  }

  spots
}

// A label is centered on its pole, unless it's in the way of fewer other poles on one side.
fn best_left(request: Request, all: [Request], min_x: Int, max_x: Int) -> Int {
  [request.width / 2, request.width - inset, inset]
      .map(offset => max(min(request.pole - offset, max_x - request.width), min_x))
      .min_by(left => all.count(other => left - gap <= other.pole <= left + request.width + gap))
    else panic("there are three choices")
}

fn raised(wanted: Spot, taken: [Spot]) -> Spot {
  claim result.left == wanted.left and result.right == wanted.right and result.top <= wanted.top
  claim every other in taken { are_apart(other, result) }

  var spot = wanted
  loop {
    var has_moved = false
    for other in taken {
      if spot.crowds(other) {
        spot.top = other.top - height - gap
        has_moved = true
      }
    }

    if not has_moved { return spot }
  }
}

fn on_flat_ground(poles: [Int]) -> List<(Int, Int)> {
  arrange(poles.map(pole => Request { pole, width: 100 }), 0, 1000, (_, _) => 0)
    .map(spot => (spot.left, spot.top))
}

test "labels are centered, and stay inside the edges" {
  expect on_flat_ground([0, 500, 1000]) == [(0, -40), (450, -40), (900, -40)]
}

test "neighbors lean apart, and labels at one place stack up" {
  expect on_flat_ground([500, 545]) == [(416, -40), (529, -40)]
  expect on_flat_ground([500, 500, 500]) == [(450, -40), (450, -86), (450, -132)]
}
