test "a release covers every record up to its run, except the one that stands in for them" {
  kind = each(RecordKind.all)
  expect Record { kind, run: 6, store_count: 3 }.is_released_by(7)
  expect Record { kind, run: 7, store_count: 3 }.is_released_by(7) == (kind != :released)
  expect not Record { kind, run: 8, store_count: 3 }.is_released_by(7)
}
