// How the work is cut up among threads. No answer depends on these sizes, and tests make them tiny
// so that a short text takes every path that a long one does.

// How many items ahead a loop asks for memory that it reads at random.
pub const prefetch_distance = 96

pub type Portion = Int where 1 <= it <= 1 << 32

pub data Tuning {
  // How many items a thread handles at a time.
  block: Portion,
}

// Whether all threads share a group of this size.
pub fn Tuning.is_enormous(self, group_size: Size) -> Bool { group_size > 4 * @block }

pub fn Tuning.for_size(size: Size) -> Tuning {
  Tuning { block: (size / 256).clamp(1 << 12, 1 << 17) }
}
