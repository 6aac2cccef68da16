// The sample shelf, for tests and scripts. It has three hens, and the built program wrote it before
// there were kinds, so it shows whether a player's shelf can still be read.
import io

pub const contents: [u8] = embed "../src/samples/three_chicks.shelf"

pub fn put(path: Path = "shelf") { io.save(path, contents) }
