import uneven { UnevenList }

test "every event reads back as it was stored" (stored: List<Event>) {
  list = UnevenList.of(stored, 3)
  for index, event in stored { expect list.get(index) == event }
}
