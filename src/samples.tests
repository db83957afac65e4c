// Programs for the tests of every module.
import ./program { Program }

pub const riverside_json: [u8] = embed "../examples/riverside.json"

pub fn riverside() -> Program {
  program.parse(riverside_json) catch e { panic("{e}") }
}
