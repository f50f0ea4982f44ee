// Says where a route's stations should be. None of this runs.
part of route

// Returns the distance along the route to the waypoint at this index.
pub spec fn Route.distance_to(self, at: Int) -> Int {
  @legs.first_items(max(at, 0)).sum(leg => leg.length)
}

// Counts the start, and for each of the first legs that has any length, its end and the multiples
// of the spacing that are strictly inside it.
spec fn Route.stations_needed(self, spacing: Spacing, leg_count: Int) -> Int {
  if leg_count <= 0 { return 1 }
  from = @distance_to(leg_count - 1)
  to = @distance_to(leg_count)
  @stations_needed(spacing, leg_count - 1)
    + if to > from { (to - 1) / spacing - from / spacing + 1 } else { 0 }
}

// Says that the stations run from the start to this length, with no distance twice. No gap passes
// over a multiple of the spacing, and only a waypoint's station can be off one.
pub spec fn are_spaced(stations: [Station], spacing: Spacing, length: Int) -> Bool {
  stations.size >= 1
    and stations[0].distance == 0
    and stations[stations.size - 1].distance == length
    and (every at in 1..stations.size {
      before = stations[at - 1].distance
      before < stations[at].distance <= (before / spacing + 1) * spacing
    })
    and every station in stations {
      station.distance % spacing == 0 or station.waypoint is not none
    }
}

// Says that the station is where a line of its own would put it, on the leg that it's on.
spec fn Route.is_placed(self, station: Station) -> Bool {
  any at, leg in @legs {
    along = station.distance - @distance_to(at)
    0 <= along <= leg.length and leg.is_point_at(along, station.point)
  }
}

// Says that a station's number, if it has one, is that of the first waypoint at its distance.
spec fn Route.is_numbered(self, station: Station) -> Bool {
  number = station.waypoint else return true
  1 <= number <= @waypoints.size
    and @distance_to(number - 1) == station.distance
    and (number == 1 or @distance_to(number - 2) < station.distance)
}

// Says that the waypoint at this index has a numbered station, at its distance and its very point.
spec fn Route.is_visited(self, at: Int, stations: [Station]) -> Bool {
  any station in stations {
    station.distance == @distance_to(at)
      and station.point == @waypoints.get(at)
      and station.waypoint is not none
  }
}

// The spacing never restarts or drifts, since each of its multiples has a station.
pub proof fn no_multiple_is_missed(
  stations: [Station],
  spacing: Spacing,
  length: Int,
  multiple: Int,
) {
  require are_spaced(stations, spacing, length) and 0 <= multiple * spacing <= length
  claim any station in stations { station.distance == multiple * spacing }

  last = stations.size - 1
  if last > 0 and multiple * spacing <= stations[last - 1].distance {
    no_multiple_is_missed(stations[..last], spacing, stations[last - 1].distance, multiple)
  }
}

// With two waypoints, each station is exactly one spacing after the one before, except that the
// last gap may be shorter.
pub proof fn a_line_is_evenly_spaced(route: Route, spacing: Spacing) {
  require route.legs.size == 1

  spec stations = route.stations(spacing)
  spec last = stations.size - 1
  claim stations[0].point == route.legs[0].start and stations[last].point == route.legs[0].end
  claim stations[last].distance == route.legs[0].length
  claim every index in 0..last { stations[index].distance == index * spacing }
  claim last == 0 or 0 < stations[last].distance - stations[last - 1].distance <= spacing

  prove every index in 0..last { stations[index].distance == index * spacing } by {
    is_on_its_multiple(route, stations, spacing, index)
  }
}

proof fn is_on_its_multiple(route: Route, stations: [Station], spacing: Spacing, index: Int) {
  require route.legs.size == 1 and are_spaced(stations, spacing, route.distance_to(1))
  require every station in stations { route.is_numbered(station) }
  require 0 <= index < stations.size - 1
  claim stations[index].distance == index * spacing

  if index > 0 { is_on_its_multiple(route, stations, spacing, index - 1) }
}
