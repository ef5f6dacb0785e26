// The lines that a tester sends. README.md has the protocol.
import io
import system { FsError }
import rules/connector_map { ConnectorMap, Pair }
import rules/run { Reading, Reason }
import ./characters { byte_order_mark }
import ./reading { parse_reading }

internal type Request = measure(Pair, Reading) | void(reason: Reason)

internal table BadLine | message: Str {
  unknown_request      | "expected measure PIN PIN OHMS or void REASON"
  unknown_pair         | "that isn't a pair of the map"
  bad_reading          | "a reading is open, 9.9E+37, or ohms from -0.01 to 9e12"
}

// Returns none when the input ends. A last line with no newline is dropped, since a tester that
// died while it wrote 1000000 may have left 10, and a pair can't be measured again.
internal fn read_line(is_first: Bool) -> List<u8>? fails io.Error {
  var line = List<u8>()
  loop {
    byte = try read_byte()
    if byte == '\n' { break }
    line.push(byte)
  }

  if is_first and line.strip_prefix(byte_order_mark) is some(rest) { return copy rest }
  line
}

// Nothing is buffered, since what follows a session's last line belongs to the next reader, and
// can't be put back in a pipe.
fn read_byte() -> u8? {
  var buffer: [u8; 1] = [0]
  reason: FsError = match Stdin.read_into(edit buffer) {
    :ok(_) => return buffer[0]
    :closed => return none
    :failed(reason) => reason
    :canceled => :canceled
    // FsError has no case for a timeout, and std/io reports its own as `busy` too.
    :timed_out => :busy
    :malformed => :other
  }

  fail io.Error { path: "standard input", reason }
}

internal fn parse(map: ConnectorMap, line: [u8]) -> Request fails BadLine {
  claim if succeeds and result is :measure(_, taken) {
    line.utf8() is some(sent)
      and sent.words().list() is ["measure", _, _, word]
      and parse_reading(word) == taken
  }

  text = line.utf8() else fail BadLine.unknown_request
  match text.words().list() {
    ["measure", a, b, reading] => {
      pair = map.find_pair(a, b) else fail BadLine.unknown_pair
      :measure(pair, parse_reading(reading) else fail BadLine.bad_reading)
    }
    ["void", ..] => {
      reason = text.trim().trim_prefix("void").trim()
      :void(Reason.of(reason) else fail BadLine.unknown_request)
    }
    else => fail BadLine.unknown_request
  }
}
