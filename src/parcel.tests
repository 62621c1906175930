import ./samples { expected, hour, march }

test "the newest estimate counts, even if it's for an earlier day or came first" {
  expect expected(9, at: 1).plus(expected(6, at: 2)).estimate?.day == march(6)
  expect expected(6, at: 2).plus(expected(9, at: 1)).estimate?.day == march(6)
}

test "of two estimates from the same moment, the later day counts" {
  expect expected(9, at: 1).plus(expected(6, at: 1)).estimate?.day == march(9)
  expect expected(6, at: 1).plus(expected(9, at: 1)).estimate?.day == march(9)
}

test "a parcel stays delivered, from the first time that it was" {
  delivered = Progress { delivered_at: hour(5) }
  expect delivered.plus(Progress { is_scanned: true }).delivered_at == hour(5)
  expect Progress { delivered_at: hour(7) }.plus(delivered).delivered_at == hour(5)
}
