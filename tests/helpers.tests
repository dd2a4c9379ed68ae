// Makes labels for the tests of the bundler and the sacker.

import /src/postal { Label, Route }

// Reads a route that's written as "region/town/code".
pub fn route_at(path: [u8]) -> Route {
  [region, town, code] = path.split('/').list() else panic("a route has three parts")
  Route { region, town, code }
}

pub fn label_for(path: [u8]) -> Label { Label { subscriber: 7, route: route_at(path) } }

// A route's path, and how many copies go to it.
pub type Run = ([u8], Int)

// Makes the runs' labels, with subscribers numbered from 1.
pub fn labels_of(runs: [Run]) -> List<Label> {
  routes = runs.flat_map(((path, copies)) => List.filled(copies, route_at(path)))
  List.filled_by(routes.size, at => Label { subscriber: u64(at + 1), route: routes[at] })
}

pub fn one_each(paths: [[u8]]) -> List<Run> { paths.map(path => (path, 1)) }
