// Makes labels for the tests of the bundler and the sacker.

import /src/postal { Label, Route }

// Reads a route that's written as "region/town/code".
pub fn route_at(path: [u8]) -> Route {
  [region, town, code] = path.split('/').list() else panic("a route has three parts")
  Route { region, town, code }
}

pub fn label_for(path: [u8]) -> Label { Label { subscriber: 7, route: route_at(path) } }
