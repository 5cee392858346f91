// Why the lane keeps its order as the saved visits change.
part of progress

spec fn is_far_on_lane(entry: MapEntry<Int, Visit>) -> Bool {
  first_twelve().size < entry.key <= street.last_number and not entry.value.is_removed
}

// The lane after its first twelve houses.
spec fn far_houses(entries: [MapEntry<Int, Visit>]) -> [Int] {
  entries.filter(is_far_on_lane).map(entry => entry.key)
}

proof fn editing_keeps_order(before: [MapEntry<Int, Visit>], after: [MapEntry<Int, Visit>]) {
  require after.size == before.size
  require every i, entry in before {
    after[i].key == entry.key and is_far_on_lane(after[i]) == is_far_on_lane(entry)
  }

  claim far_houses(after) == far_houses(before)

  if before.size > 0 { editing_keeps_order(before[1..], after[1..]) }
}

proof fn marking_keeps_order(
  before: [MapEntry<Int, Visit>],
  after: [MapEntry<Int, Visit>],
  number: Int,
) {
  require after.size == before.size
  require every i, entry in before {
    after[i].key == entry.key
      and is_far_on_lane(after[i]) == (is_far_on_lane(entry) and entry.key != number)
  }

  claim far_houses(after) == far_houses(before).filter(house => house != number)

  if before.size > 0 { marking_keeps_order(before[1..], after[1..], number) }
}

proof fn dropping_keeps_order(entries: [MapEntry<Int, Visit>], number: Int) {
  require every entry in entries { entry.key != number or not is_far_on_lane(entry) }
  claim far_houses(entries.filter(entry => entry.key != number)) == far_houses(entries)

  if entries.size > 0 { dropping_keeps_order(entries[1..], number) }
}

proof fn adding_keeps_order(before: [MapEntry<Int, Visit>], after: [MapEntry<Int, Visit>]) {
  require after.size == before.size + 1 and after[..before.size] == before

  spec added = after[before.size]
  claim far_houses(after)
    == far_houses(before) + if is_far_on_lane(added) { [added.key] } else { [] }

  if before.size > 0 { adding_keeps_order(before[1..], after[1..]) }
}
