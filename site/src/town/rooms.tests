import math { pi, tau }
import shading { direction, vec2 }
import ../canopy/leaf { Leaf }
import ../canopy/shores { Shores }
import ./seam { Seam, Stitch }

// Six leaves in two rows of three. They count along the top row, and then along the bottom one.
fn two_rows() -> Canopy {
  leaves = List.filled_by(6, k => Leaf(vec2(F32(k % 3) * 20, F32(k / 3) * 10), 0, vec2(10, 5)))
  Canopy { extent: vec2(50, 50), twigs: [], leaves, stalks: [], neighbors: [] }
}

fn seams(canopy: Canopy, pairs: [(LeafId, LeafId)]) -> List<Site> {
  pairs.map(((first, second)) => {
    site = Site(canopy, Shores { first, second })
    Site { ..site, seam: Seam { stitches: [Stitch { pair: site.gate, is_sewn: true }] } }
  })
}

fn rooms_of(pairs: [(LeafId, LeafId)], holes: [Vec2] = []) -> Rooms {
  var rooms = Rooms(6)
  rooms.survey(two_rows(), seams(two_rows(), pairs), holes)
  rooms
}

test "seams that make no ring make no room" {
  expect rooms_of([]).all.is_empty()
  expect rooms_of([(0, 1), (1, 2), (0, 3), (3, 4), (4, 5)]).all.is_empty()
}

test "a ring makes one room, in the space between its leaves" {
  [room] = rooms_of([(0, 1), (1, 4), (3, 4), (0, 3), (1, 2)]).all else panic("one room")
  expect room.walls.map(wall => wall.leaf).sorted() == [0, 1, 3, 4]
  expect (room.center(two_rows()) - vec2(10, 5)).length() < 1.5
}

test "a seam across a room divides it in two" {
  ring: List<(LeafId, LeafId)> = [(0, 1), (1, 2), (2, 5), (4, 5), (3, 4), (0, 3)]
  expect rooms_of(ring).all.map(room => room.walls.size) == [6]
  expect rooms_of(ring + [(1, 4)]).all.map(room => room.walls.size) == [4, 4]
}

test "a room's leaves turn to glass, and a leaf that's on its own doesn't" {
  var rooms = rooms_of([(0, 1), (1, 4), (3, 4), (0, 3)])
  for _ in 0..1200 { rooms.step() }
  expect rooms.glaze[0] > 0.5 and rooms.glaze[2] == 0
}

test "a ring round a hole is no room, even if its leaves have closed in, and the next ring still is" {
  streets: List<(LeafId, LeafId)> = [(0, 1), (1, 2), (2, 5), (4, 5), (3, 4), (0, 3), (1, 4)]
  [room] = rooms_of(streets, holes: [each(vec2(10, 5), vec2(17, 3))]).all else panic("one room")
  expect room.walls.map(wall => wall.leaf).sorted() == [1, 2, 4, 5]
  expect rooms_of(streets, holes: [vec2(-10, 5)]).all.size == 2
}

// So many leaves lie end to end round a circle. The last two are small, and are inside it.
fn wreath(count: Size) -> Canopy {
  ring = List.filled_by(count, k => {
    angle = F32(k) / F32(count) * tau
    Leaf(direction(angle) * 40, angle + pi / 2, vec2(12, 5))
  })

  inside = [vec2(20, -5), vec2(20, 5)].map(at => Leaf(at, 0, vec2(4, 2)))
  Canopy { ..two_rows(), leaves: ring + inside }
}

test "only a ring's own seams count toward the eight, whatever hangs inside it" {
  count: Size = each(3..11)
  (a, b) = (count, count + 1)
  (inside, rooms_inside): (List<(LeafId, LeafId)>, Int) = each(
    ([], 0),
    ([(0, a)], 0),
    ([(0, a), (a, b)], 0),
    ([(0, a), (1, b)], 0),
    ([(0, a), (a, b), (0, b)], 1),
  )

  ring: List<(LeafId, LeafId)> = List.filled_by(count, k => (Size(k), Size((k + 1) % count)))
  var rooms = Rooms(count + 2)
  rooms.survey(wreath(count), seams(wreath(count), ring + inside), [])
  expect rooms.all.size == rooms_inside + (if count <= 8 { 1 } else { 0 })

  rooms.survey(wreath(count), seams(wreath(count), ring + inside), [Vec2.zero()])
  expect rooms.all.size == rooms_inside
}
