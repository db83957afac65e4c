// Programs for the tests of every module.
import ./program { Percent, PercentRange, Program }

pub const riverside_json: [u8] = embed "../examples/riverside.json"

pub fn riverside() -> Program {
  program.parse(riverside_json) catch e { panic("{e}") }
}

pub fn percent(hundredths: Int) -> Percent {
  Percent.of(program.Hundredths.units(hundredths)) else panic("not a percentage")
}

pub fn exactly(whole: Int) -> PercentRange {
  PercentRange { low: percent(whole * 100), high: percent(whole * 100) }
}
