// What the tests try the program on.
import ./rigging { Loop }

// The usual loops.
pub const attic: Loop = 0
pub const middle: Loop = 2
pub const usual_loops: List<Loop> = [0, 1, 2, 3]
