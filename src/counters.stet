// Checks the counters that are read from state/: question numbers, versions and revisions.

// Counting never gets near the end of an Int, so a saved counter that has is damaged, and would
// overflow.
pub fn is_sound(counter: Int) -> Bool { 0 <= counter <= Int.max_value() / 2 }
