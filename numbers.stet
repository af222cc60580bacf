// The limits of the kernel's own numbers.

pub const max_size = 1 << 56  // The largest Size.

// The one panic that isn't ruled out. README.md lists the sizes that lead to it.
pub fn out_of_numbers(things: Str) -> never { panic("there are too many {things} to number") }
