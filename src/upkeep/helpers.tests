// Short ways for tests to write values.
import ./band { Band }

pub fn mhz(text: Str) -> Band { Band.read(text) else panic("a test's band is valid") }
