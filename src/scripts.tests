import ./call { Call }

// Reads calls that are separated by semicolons.
pub fn calls_in(script: Str) -> List<Call> {
  script.split(';').map(text => Call.parse(text) else panic("a test has a bad call"))
}
