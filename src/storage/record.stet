// A finished run's file. It has two sections, each with its size and checksum: a short summary, so
// that a listing needn't read the rest, and then the whole run, or what's known of a damaged one.
import bytes { Bytes }
import error
import io
import sha256
import rules/run { Measurement, Opening, Run, RunId, State }
import ./layout
import ./stored { DamagedRun, StoredRun }
import ./summary { Summary }

data Contents { opening: Opening, measurements: List<Measurement>, state: State }
Contents is Bytes { is_saved = true }

const size_bytes = 8
const header_bytes = size_bytes + 32

// A finished run reads back just as it was saved.
pub proof fn reads_back(run: Run) {
  require run.state is not :open

  claim if encode(run) returns file and decode(file) returns decoded {
    decoded is some(:whole(loaded))
      and loaded.opening() == run.opening()
      and loaded.state == run.state
      and loaded.measurements.values() == run.measurements.values()
  }

  claim decode_summary(encode(run), encode(run).size) == Summary(run)
}

// So does one whose log was damaged, and it's listed as void.
pub proof fn damaged_reads_back(run: DamagedRun) {
  claim if encode_damaged(run) returns file and decode(file) returns decoded {
    decoded is some(:damaged(loaded)) and loaded == run
  }

  claim decode_summary(encode_damaged(run), encode_damaged(run).size) is some(summary)
    and summary.id == run.id
    and summary.state == :voided(run.reason, run.voided)
}

spec fn is_contents_of(contents: Contents, run: Run) -> Bool {
  contents.opening.id == run.id
    and contents.opening.at == run.opened
    and contents.opening.map == run.map
    and contents.state == run.state
    and contents.measurements == run.measurements.values()
}

// Whether the file begins with the body's size, its checksum and the body itself.
spec fn starts_with_section(file: [u8], body: [u8]) -> Bool {
  file.size >= header_bytes + body.size
    and file.be64(0) is some(size)
    and size == body.size
    and file[size_bytes..header_bytes] == sha256.sha256_of(body)
    and file[header_bytes..header_bytes + body.size] == body
}

internal fn encode(run: Run) -> List<u8> {
  contents = Contents {
    opening: run.opening(),
    measurements: run.measurements.values(),
    state: run.state,
  }

  section(bytes.encode(Summary(run))) + section(bytes.encode(contents))
}

internal fn encode_damaged(run: DamagedRun) -> List<u8> {
  section(bytes.encode(Summary.of_damaged(run))) + section(bytes.encode(run))
}

fn section(body: [u8]) -> List<u8> {
  claim starts_with_section(result, body) and result.size == header_bytes + body.size

  concat([u64(body.size).be_bytes(), sha256.sha256(body), body])
}

// Returns the first section's body and what follows it, or none if it's damaged or cut short.
fn split_section(file: [u8]) -> ([u8], [u8])? {
  claim every body: List<u8> {
    if starts_with_section(file, body) {
      result is some((found, rest)) and found == body and rest == file[header_bytes + body.size..]
    }
  }

  size = try Size.of(try file.be64(0))
  body = try file.slice(header_bytes, header_bytes + size)
  if sha256.sha256(body) != file[size_bytes..header_bytes] { return none }
  (body, file[header_bytes + size..])
}

// `start` may be just the beginning of the file. Returns none unless it holds a sound summary, and
// shows that the file has the size that it was saved with.
internal fn decode_summary(start: [u8], file_size: Int) -> Summary? {
  (body, rest) = try split_section(start)
  contents_size = try Size.of(try rest.be64(0))
  if file_size != 2 * header_bytes + body.size + contents_size { return none }
  bytes.try_decode<Summary>(body)
}

// Reads just the run's file in finished/, whatever its log holds.
internal fn load(root: Path, id: RunId) -> StoredRun? fails error.Error | io.Error {
  path = layout.record_file(root, id)
  saved = io.read(path) catch io.Error { reason: :missing, .. } { return none }
  run = decode(saved) else fail error.other("the record {path} is damaged")
  if run.id() != id { fail error.other("the record {path} is of another run") }
  run
}

// Returns none if the file is damaged.
internal fn decode(file: [u8]) -> StoredRun? {
  (summary_body, after_summary) = try split_section(file)
  (contents_body, rest) = try split_section(after_summary)
  if not rest.is_empty() { return none }
  summary = try bytes.try_decode<Summary>(summary_body)
  if summary.measured is none {
    damaged = try bytes.try_decode<DamagedRun>(contents_body)
    if summary != Summary.of_damaged(damaged) { return none }
    return :damaged(damaged)
  }

  run = try replay(try bytes.try_decode<Contents>(contents_body))
  if summary != Summary(run) { return none }
  :whole(run)
}

// The run is rebuilt by its own rules, so a verdict that the measurements don't support is refused.
fn replay(contents: Contents) -> Run? {
  claim if result is some(run) { is_contents_of(contents, run) and run.state is not :open }

  // No run that was really finished is refused.
  claim every saved: Run {
    if is_contents_of(contents, saved) and saved.state is not :open { result is not none }
  }

  var run = Run(contents.opening)
  for at, measurement in contents.measurements {
    invariant run.measurements.values() == contents.measurements[..at]

    run.measure(measurement) catch _ { return none }
  }

  match contents.state {
    :open => return none
    :sealed(_, ended) => run.seal(ended) catch _ { return none }
    :voided(reason, ended) => run.void(reason, ended) catch _ { return none }
  }

  if run.state != contents.state { return none }
  run
}
