// Checks a few access points against the baseline for their model.

import json { Json }
import tolerance { Settings }

data Radio { channel: u8, power_dbm: Int }
Radio is Settings { power_dbm as :within(2) }

data AccessPoint { serial: Text, mode: Text, radios: List<Radio>, banner: Text? }
AccessPoint is Json

AccessPoint is Settings {
  skip serial
  mode as :spellings(["bridge", "Bridge", "br"])
}

const baseline_json = `
  {"serial": "golden", "mode": "bridge", "radios": [{"channel": 6, "power_dbm": 20}]}
  `

const reports_json = `
  [
    {"serial": "A1", "mode": "br", "radios": [{"channel": 6, "power_dbm": 18}]},
    {"serial": "A2", "mode": "router", "radios": [{"channel": 6, "power_dbm": 23}], "banner": ""},
    {"serial": "A3", "mode": "Bridge", "radios": []}
  ]
  `

fn check_fleet() -> List<Text> {
  baseline = json.decode<AccessPoint>(baseline_json)
  var lines = List<Text>()
  for unit in json.decode<List<AccessPoint>>(reports_json) {
    drifts = tolerance.compare(baseline, unit)
    lines.push("{unit.serial}: {drifts.size.with_noun("drift", "drifts")}")
    for drift in drifts { lines.push("  {drift}") }
  }

  lines
}

fn main() {
  for line in check_fleet() { Console.print(line) }
}
