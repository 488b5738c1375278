// A list that grows in two steps, of which only the first can run out of memory.

// The items are the first `size` slots, and the rest hold filler. A List's own spare capacity
// wouldn't do, since it's gone whenever a handle is compacted, by the host or by the runtime.
pub type Padded<T: Owned> { slots: List<T>, pub readonly size: Size } where size <= slots.size

pub fn Padded.of(take items: List<T>) -> Padded<T> { Padded { size: items.size, slots: items } }

pub fn Padded.items(self) -> [T] { @slots[..@size] }

// Returns the new slots that `append` needs to add this many items, or none if there's room.
pub fn Padded.room_for<T: Owned + Copy>(self, count: Size, filler: T) -> List<T>? {
  claim @can_take(count, result)

  if @size + count <= @slots.size { return none }
  List.filled(max(@size + count, 2 * @slots.size), filler)
}

pub spec fn Padded.can_take(self, count: Int, room: List<T>?) -> Bool {
  @size + count <= if room is some(slots) { slots.size } else { @slots.size }
}

pub fn Padded.append(edit self, take more: List<T>, take room: List<T>?) {
  proved require @can_take(more.size, room)
  claim never allocates
  claim identical(@items(), (old self).items() + old more)

  if edit room is some(larger) {
    swap_items(edit @slots[..@size], edit larger[..@size])
    swap(edit @slots, edit larger)
  }

  swap_items(edit more, edit @slots[@size..@size + more.size])
  @size += more.size
}

fn swap_items<T: Owned>(edit a: [T], edit b: [T]) {
  proved require a.size == b.size
  claim identical(a, old b) and identical(b, old a)

  for i in 0..a.size { swap(edit a[i], edit b[i]) }
}
