// What the tests of several modules share.
import ./releases { Variant }

pub fn red(size: Str) -> Variant { Variant { size, color: "red" } }
