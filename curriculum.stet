// Moves invented students through a curriculum, and reports what delays their graduation.

import json
import ./model/campus
import ./model/fixes { Ranking }
import ./model/load { Invalid }
import ./model/report { Report }
import ./model/scenario { Scenario }

pub fn simulate_scenario(input: Scenario) -> Report fails Invalid uses nothing {
  catalog = load.read_catalog(input)
  Report(catalog, input.cohorts, campus.run(catalog, input))
}

pub fn rank_fixes(input: Scenario, count: Size) -> Ranking fails Invalid uses nothing {
  fixes.rank(load.read_catalog(input), input, count)
}

// Why a scenario was refused, for a person to read.
pub data Refusal { message: Text }

// Takes a Scenario and returns a Report, both as JSON.
export fn simulate_json(source: [u8]) -> Text fails Refusal {
  json.encode(simulate_scenario(json.decode_strict<Scenario>(source))) catch e {
    fail Refusal { message: "{e}" }
  }
}

// Takes a Scenario and returns a Ranking of up to `count` fixes, both as JSON.
export fn rank_fixes_json(source: [u8], count: u32) -> Text fails Refusal {
  json.encode(rank_fixes(json.decode_strict<Scenario>(source), count)) catch e {
    fail Refusal { message: "{e}" }
  }
}

// Takes a Scenario as JSON, and returns it with every field written out.
export fn parse_scenario_json(source: [u8]) -> Text fails Refusal {
  json.encode(json.decode_strict<Scenario>(source)) catch e { fail Refusal { message: "{e}" } }
}
