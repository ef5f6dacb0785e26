// The harness test run journal. It has no commands yet.
fn main() -> u8 { 0 }
