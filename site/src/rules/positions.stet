// Crayfish, caves and shells are known by their positions in their lists.

// Each position in a list, from the first to the last.
pub fn positions_of<T>(items: [T]) -> List<Size> { List<Size>.filled_by(items.size, at => at) }
