// Small values that the tests of several modules are built from.
import ./geometry { Square }
import ./moon { Moon }
import ./weather { Sky }

// A sky with no storm, cloud or moon.
pub const dark = Sky { storms: [], banks: [], moon: Moon { age: 0 } }

pub fn square(label: Str) -> Square { Square.parse(label) else panic("no such square") }
