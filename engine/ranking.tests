type Small = Int where 0 <= it <= 4

test "two merged lists keep what sorting everything would" (
  measure: Measure,
  limit: Small,
  min_length: Small,
  offers: List<(Small, Small, Bool)>,
) {
  query = Query { measure, limit, min_length }
  var left = Shortlist(query), right = Shortlist(query)
  var all = List<Row>()
  for first_slot, (length, count, goes_left) in offers {
    repeat = Row { length, count, first_slot }
    if goes_left { left.offer(repeat) } else { right.offer(repeat) }
    if length >= min_length { all.push(repeat) }
  }

  left.merge(right)
  all.sort_by(it => if measure is :longest {
    (-it.length, -it.count)
  } else {
    (-it.count, -it.length)
  })

  expect left.best_first() == all.first_items(limit)
}
