// How far a village's people would have to walk to each junction, by its lanes and then through
// the woods.
import ../land/husbandry { walk_between }
import ../land/survey { Survey }
import ../land/terrain { Terrain }
import ../rules/register { Register, keeps_lanes }

pub data Path { to: Size, length: Size }

// The paths that oxen could take from each junction.
pub data Paths { from: List<List<Path>> }

pub fn Paths.new(survey: Survey, terrain: Terrain) -> Paths {
  Paths {
    from: survey.junctions.map(junction => junction.neighbors.filter_map(to => {
      Path { to, length: try walk_between(terrain, junction.at, survey.junctions[to].at) }
    })),
  }
}

// A junction is on one of the village's lanes, or is a path's length beyond another junction.
type Link = lane(waypoint: Size) | beyond(junction: Size, length: Size)

data Approach { walk: Size, link: Link }

pub type Reach { pub readonly village: Size, approaches: List<Approach?> }

// Each lane that it sets out from is its own village's.
pub spec fn Reach.is_on_lanes_of(self, land: Register) -> Bool {
  are_on_lanes(@approaches, land, @village)
}

spec fn are_on_lanes(approaches: [Approach?], land: Register, village: Size) -> Bool {
  every junction, approach in approaches {
    if approach is some(known) and known.link is :lane(id) {
      id < land.ways.points.size
        and land.ways.points[id].village == village
        and land.ways.points[id].junction == junction
        and land.ways.points[id].walk == known.walk
    }
  }
}

// Each path from this junction ends somewhere that's in reach, and either on a lane or no farther
// off than it is by that path.
spec fn has_tried_paths(approaches: [Approach?], paths: [Path], walk: Int) -> Bool {
  every path in paths {
    approaches.get(path.to) is some(some(there))
      and (there.link is :lane(_) or there.walk <= walk + path.length * 3 / 2)
  }
}

// Each of the village's first few waypoints is at a junction that's known to be on a lane.
spec fn has_lanes(approaches: [Approach?], land: Register, village: Size, count: Int) -> Bool {
  every id, point in land.ways.points {
    if id < count and point.village == village {
      approaches.get(point.junction) is some(some(known)) and known.link is :lane(_)
    }
  }
}

// Each junction in reach, but for one, has had its paths tried, or is waiting its turn.
spec fn is_under_way(
  approaches: [Approach?],
  paths: Paths,
  waiting: [(Size, Size)],
  except: Int,
) -> Bool {
  approaches.size == paths.from.size and every junction, approach in approaches {
    if approach is some(known) {
      junction == except
        or has_tried_paths(approaches, paths.from[junction], known.walk)
        or waiting.has((known.walk, junction))
    }
  }
}

// This is Dijkstra's search, begun from every waypoint of the village at once.
pub fn Reach.new(paths: Paths, land: Register, village: Size) -> Reach {
  claim result.village == village and result.is_on_lanes_of(land)

  // It sets out from all of the village's lanes, and misses no path that goes farther or is
  // shorter.
  claim has_lanes(result.approaches, land, village, land.ways.points.size)
  claim every junction, paths_from in paths.from {
    if result.walk(junction) is some(walk) { has_tried_paths(result.approaches, paths_from, walk) }
  }

  var approaches: List<Approach?> = List.filled(paths.from.size, none)
  var frontier = Heap<(Size, Size)>()
  for id, point in land.ways.points {
    if point.village != village { continue }
    approaches[point.junction] = Approach { walk: point.walk, link: :lane(id) }
    frontier.push((point.walk, point.junction), (a, b) => a < b)
  }

  while frontier.pop((a, b) => a < b) is some((walk, here)) {
    // When nothing is left waiting, every path from everywhere in reach has been tried.
    invariant is_under_way(approaches, paths, frontier.items(), -1)

    for tried, path in paths.from[here] {
      invariant is_under_way(approaches, paths, frontier.items(), here)
      invariant has_tried_paths(approaches, paths.from[here][..tried], walk)
      invariant if approaches[here] is some(known) {
        known.walk == walk
          or has_tried_paths(approaches, paths.from[here], known.walk)
          or frontier.items().has((known.walk, here))
      }

      // Uncut woods are half as slow again, so a new lane tends to branch off an old one.
      farther = walk + path.length * 3 / 2
      if approaches[path.to] is some(known) and (known.link is :lane(_) or known.walk <= farther) {
        continue
      }

      approaches[path.to] = Approach { walk: farther, link: :beyond(here, path.length) }
      frontier.push((farther, path.to), (a, b) => a < b)
    }
  }

  Reach { village, approaches }
}

pub spec fn Reach.walk(self, junction: Int) -> Size? {
  if @approaches.get(junction) is some(some(known)) { known.walk } else { none }
}

pub fn Reach.walk_to(self, junction: Size) -> Size? { @approaches[junction]?.walk }

// Cuts whatever lanes it takes to get to a junction that's in reach, and returns its waypoint.
pub fn Reach.lay_lane(self, edit land: Register, junction: Size, year: Int) -> Size {
  proved require @is_on_lanes_of(land)
  claim land.ways.points.get(result) is some(end)
    and end.junction == junction
    and end.village == @village
  claim keeps_lanes(old land, land)
  claim land.ridges == old land.ridges and land.furlongs == old land.furlongs
  claim land.deeds == old land.deeds

  approach = @approaches[junction] else panic("the junction is out of reach")
  match approach.link {
    :lane(waypoint) => waypoint
    :beyond(nearer, length) => {
      from = @lay_lane(edit land, nearer, year)
      land.add_lane(from, junction, length, year)
    }
  }
}
