test "a padded list has what was appended, and never its filler" (batches: List<List<u8>>) {
  var padded = Padded.of(List<Int>()), plain = List<Int>()
  for batch in batches {
    more = batch.map(byte => Int(byte))
    padded.append(more, padded.room_for(more.size, -1))
    plain += more
    expect padded.items() == plain and padded.size == plain.size
  }
}

test "a padded list seldom needs new room" {
  var padded = Padded.of([0]), moves = 0
  for item in 1..1024 {
    room = padded.room_for(1, 0)
    if room is not none { moves += 1 }
    padded.append([item], room)
  }

  expect moves == 10
}
