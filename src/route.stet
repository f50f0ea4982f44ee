// Works out where a profile's samples fall along its waypoints. A plain request has just two.
part route_rules

import ./line { Line }
import ./units { Point, Spacing }

pub type Waypoints = List<Point> where it.size >= 2

pub type Route { pub readonly waypoints: Waypoints, pub readonly legs: List<Line> }
  claim @legs.size == @waypoints.size - 1
  claim every at, leg in @legs {
    leg.start == @waypoints[at] and leg.end == @waypoints[at + 1]
  }

pub Route is Equal

// The place of a sample. `waypoint` is the number of the first waypoint at this distance, from 1.
pub data Station { distance: Int, point: Point, waypoint: Int? }

pub fn Route.new(take waypoints: Waypoints) -> Route {
  claim result.waypoints == old waypoints

  var legs = List<Line>()
  for at in 1..waypoints.size { legs.push(Line(waypoints[at - 1], waypoints[at])) }
  Route { waypoints, legs }
}

// Counts the stations without making them. Enough long legs would overflow an Int.
pub fn Route.station_count(self, spacing: Spacing) -> i128 {
  claim result == @stations_needed(spacing, @legs.size)

  var count: i128 = 1, from: i128 = 0
  for leg in @legs {
    to = from + leg.length
    if to > from { count += (to - 1) / spacing - from / spacing + 1 }
    from = to
  }

  count
}

// Returns a station at each multiple of the spacing from the start, and at each waypoint.
pub fn Route.stations(self, spacing: Spacing) -> List<Station> {
  claim result.size == @stations_needed(spacing, @legs.size)
  claim are_spaced(result, spacing, @distance_to(@legs.size))
  claim every station in result { @is_placed(station) and @is_numbered(station) }
  claim every at in 0..@waypoints.size { @is_visited(at, result) }

  var stations: List<Station> = [Station { distance: 0, point: @waypoints[0], waypoint: 1 }]
  var from = 0
  for at, leg in @legs {
    invariant from == @distance_to(at) and stations.size == @stations_needed(spacing, at)
    invariant are_spaced(stations, spacing, from)
    invariant every station in stations { @is_placed(station) and @is_numbered(station) }
    invariant every passed in 0..=at { @is_visited(passed, stations) }

    prove @distance_to(at + 1) == from + leg.length
    if leg.length == 0 { continue }

    to = from + leg.length
    spec before = stations
    for multiple in from / spacing + 1..to.ceil_div(spacing) {
      invariant stations.size == before.size + multiple - (from / spacing + 1)
      invariant stations[..before.size] == before
      invariant are_spaced(stations, spacing, max(from, (multiple - 1) * spacing))
      invariant every station in stations { @is_placed(station) and @is_numbered(station) }

      distance = multiple * spacing
      stations.push(Station { distance, point: leg.point_at(distance - from), waypoint: none })
    }

    stations.push(Station { distance: to, point: leg.end, waypoint: at + 2 })
    from = to
  }

  stations
}
