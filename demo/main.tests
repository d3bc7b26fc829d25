expect check_fleet() == [
  "A1: 0 drifts",
  "A2: 3 drifts",
  `  mode: baseline "bridge", reported "router" (spellings "bridge", "Bridge", "br")`,
  "  radios[0].power_dbm: baseline 20, reported 23 (±2)",
  `  banner: baseline absent, reported "" (exact)`,
  "A3: 1 drift",
  "  radios[0]: baseline \{channel: 6, power_dbm: 20}, reported missing (exact)",
]
