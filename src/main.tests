// The tests that run the real main are in end_to_end/, with a file for each subject.
import server/scenarios

// Runs the scene on a simulated machine that has the program and these files. It's here because
// only main's own test module can name `main`.
pub fn on_machine(files: [(Str, [u8])], scene: fn()) {
  scenarios.run(main, autostart: false, files: files, scene)
}
