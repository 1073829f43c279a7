fn by_weights(bill: Amount, weights: [Weight]) -> List<Egp> {
  shares = List.filled_by(weights.size, i => Share { job_id: Id(i), weight: weights[i] })
  divide(bill, Shares.of(shares) else panic("each job has one share"))
}

expect by_weights(900, [5]) == [900]
expect by_weights(900, [2, 1]) == [600, 300]
expect by_weights(100, [1, 1, 1]) == [33.34, 33.33, 33.33]
expect by_weights(1, [1, 2]) == [0.33, 0.67]
expect by_weights(0.01, [1, 1, 1]) == [0.01, 0, 0]
expect by_weights(1_000_000_000, [1_000_000, 1]) == [999_999_000, 1_000]

test "a job can't have two shares, and there has to be one" {
  share = Share { job_id: Id(1), weight: 1 }
  expect Shares.of([share, share]) is none
  expect Shares.of(List<Share>()) is none
}
