// How the work is cut up among threads. No answer depends on these sizes, and tests make them tiny
// so that a short text takes every path that a long one does.

// How many items ahead a loop asks for memory that it reads at random.
pub const prefetch_distance = 96

pub const max_block = 1 << 23

pub type Portion = Int where 1 <= it <= max_block

pub data Tuning {
  // How many items a thread handles at a time.
  block: Portion,
}

// How many items a thread sorts at a time, which should fit in its core's cache.
pub fn Tuning.batch(self) -> Portion { @block.ceil_div(32) }

// Whether all threads share a group of this size.
pub fn Tuning.is_enormous(self, group_size: Size) -> Bool { group_size > 4 * @block }

// How many bytes a large document has. That's 512 in any real run. It shrinks with a test's tiny
// block, so that short documents can be large too.
pub fn Tuning.large_document(self) -> Portion { min(@block, 512) }

// Whether a split has done enough for a piece whose keys differ. Only in a test can a thousandth of
// the whole be enormous.
pub spec fn Tuning.is_cut_down(self, piece_size: Size, whole_size: Size) -> Bool {
  not @is_enormous(piece_size) or piece_size <= whole_size / 1000
}

pub fn Tuning.for_size(size: Size) -> Tuning {
  Tuning { block: (size / 256).clamp(1 << 15, max_block) }
}
