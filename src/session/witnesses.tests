fn witnesses_at(positions: [Size]) -> Witnesses {
  all = positions.map(position => Witness { id: position + 1, position, direction: :asc })
  var witnesses = Witnesses(all[0], has_content: true)
  for witness in all[1..] { witnesses.add(witness, has_content: true) }
  witnesses
}

test "each witness has a turn before any has a second, and then they go round again" {
  count = each(1..30)
  positions: List<Size> = List.filled_by(count, at => at)
  var witnesses = witnesses_at(positions)
  for is_first_lap in [true, false, false] {
    turns = positions.map(_ => witnesses.next())
    expect turns.map(turn => turn.0.position).sorted() == positions
    expect turns.all(turn => turn.1 == is_first_lap)
  }
}

test "a record that was given twice is still just one witness" {
  expect not witnesses_at([3, 3]).has_several() and witnesses_at([3, 3, 4]).has_several()
}
