// Runs the real main on a simulated machine. Its tests are in main_tests/, with a file for each
// subject.
import server/scenarios { write_file }

// Puts each text that's given in a file, which has its parameter's name.
pub fn with_files(ward: Str, start: Str? = none, published: Str? = none, scene: fn()) {
  scenarios.run(main, autostart: false, files: [("ward", ward)], () => {
    if start is some(text) { write_file("start", text) }
    if published is some(text) { write_file("published", text) }
    scene()
  })
}
