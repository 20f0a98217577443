import ./queries { Measure }

type Small = u32 where it <= 4

test "two merged lists keep what sorting everything would" (
  measure: Measure,
  limit: Small,
  min_length: Small,
  offers: List<(Small, Small, Small, Bool)>,
) {
  query = Query { measure, limit, min_length }
  var left = Shortlist(query), right = Shortlist(query)
  var all = List<Row>()
  for first_slot, (length, count, documents, goes_left) in offers {
    row = Row { length, count, first_slot: u32(first_slot), documents }
    if goes_left { left.offer(row) } else { right.offer(row) }
    if length >= min_length { all.push(row) }
  }

  all.sort_by(it => match measure {
    :longest => (0, -Int(it.length), -Int(it.count))
    :most_repeated => (0, -Int(it.count), -Int(it.length))
    :most_widespread => (-Int(it.documents), -Int(it.count), -Int(it.length))
  })

  expect ranking.best_of(query, left.best_first() + right.best_first()) == all.first_items(limit)
}

test "a list keeps the best of streaks that are shorter or longer than it is" (
  limit: Small,
  streaks: List<(Small, Small, Small)>,
) {
  var found = Shortlist(Query { measure: :most_repeated, limit, min_length: 1 }), all = List<Row>()
  for (start, step, size) in streaks {
    for at in 0..3 * size {
      row = Row { length: 1, count: 5 * start + step * u32(at), first_slot: u32(all.size) }
      found.offer(row)
      all.push(row)
    }
  }

  expect found.best_first() == all.sorted_by(it => -Int(it.count)).first_items(limit)
}
