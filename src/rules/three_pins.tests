// The map that the tests of several layers share.
pub module

import ./connector_map { ConnectorMap, Pair, Pin }

// A and C are a wire, and B is spare.
pub const map: ConnectorMap = ConnectorMap {
  continuity_limit: 0.5,
  isolation_limit: 1_000_000,
  pins: [Pin { name: "A", net: 0 }, Pin { name: "B", net: 1 }, Pin { name: "C", net: 0 }],
}

pub const ab: Pair = Pair { first: 0, second: 1 }
pub const ac: Pair = Pair { first: 0, second: 2 }
pub const bc: Pair = Pair { first: 1, second: 2 }
