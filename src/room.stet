// Grows a list in two steps, of which only the first can run out of memory.

// Returns an empty list that can take this many items without allocating.
pub fn room_for<T: Owned>(count: Size) -> List<T> {
  claim result.is_empty()

  var room = List<T>()
  room.reserve_exact(count)
  room
}

// Moves the items into the memory that `room` holds.
pub fn move_into<T: Owned>(edit items: List<T>, take room: List<T>) {
  proved require room.is_empty()
  claim identical(items, old items)

  room.append(items.take())
  items = room
}
