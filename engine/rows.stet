// How the engine holds a repeat. A caller gets a `Repeat`, which is made from one of these.

// A passage of `length` bytes that occurs `count` times. The suffixes that begin with it are in a
// row in the suffix array, from `first_slot` on. `documents` is 1 if the query has no use for it.
pub data Row { length: u32, count: u32, first_slot: u32, documents: u32 = 1 }

pub inline fn Row.end(self) -> Size { Int(@first_slot) + @count }

// Two rows for one passage tie, even if their `documents` differ.
pub spec fn Row.key(self) -> (Int, Int, Int) { (@length, @count, @first_slot) }
