test "the source is the nearest firing, or the deeper of two that are equally near" {
  expect [0, 1499, 1500, 2000, 9000].map(depth => source([1000, 2000], depth))
    == [1000, 1000, 2000, 2000, 2000]
}
