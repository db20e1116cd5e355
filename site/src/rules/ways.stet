// The lanes of every village. Each village's lanes branch out from its green like a tree, and a
// lane is never closed once it's laid.

// A place on a lane. `toward` is the next waypoint on the way home, and the green has none. `walk`
// is how far home is, in rods of level walking.
pub data Waypoint { junction: Size, village: Size, toward: Size?, walk: Size, year: Int }

pub type Ways { pub readonly points: List<Waypoint> = [] }
  // A waypoint leads to an older one of its own village, so no way can run in a circle or stray.
  claim every id, point in @points {
    if point.toward is some(next) { next < id and @points[next].village == point.village }
  }

pub fn Ways.new() -> Ways { Ways {} }

// Returns the new green's waypoint.
pub fn Ways.add_green(edit self, junction: Size, village: Size, year: Int) -> Size {
  claim result == old @points.size
  claim @points == old @points + [Waypoint { junction, village, toward: none, walk: 0, year }]

  @points.push(Waypoint { junction, village, toward: none, walk: 0, year })
  @points.size - 1
}

// Lays a lane of this length from a waypoint to a junction, and returns the waypoint at its end.
pub fn Ways.extend(edit self, from: Size, junction: Size, length: Size, year: Int) -> Size {
  require from < @points.size
  claim result == old @points.size and @points.size == result + 1
  claim @points[..result] == old @points
  claim @points[result].toward == from and @points[result].junction == junction
  claim @points[result].walk == @points[from].walk + length

  (village, walk) = (@points[from].village, @points[from].walk + length)
  @points.push(Waypoint { junction, village, toward: from, walk, year })
  @points.size - 1
}

// The waypoints from `start` to its village's green, including both.
pub fn Ways.way_home(self, start: Size) -> List<Size> {
  require start < @points.size
  claim result.size > 0 and result[0] == start
  claim every id in result {
    id < @points.size and @points[id].village == @points[start].village
  }

  claim every step in 1..result.size { @points[result[step - 1]].toward == result[step] }
  claim @points[result[result.size - 1]].toward is none

  var way: List<Size> = [start], here = start
  while @points[here].toward is some(next) {
    invariant way.size > 0 and way[way.size - 1] == here
    decreases here

    way.push(next)
    here = next
  }

  way
}
