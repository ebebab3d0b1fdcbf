test "the strongest valid gate wins" {
  expect strongest(:no_data, [:valid(12), :valid(41.5), :blocked, :valid(30)]) == :seen(41.5)
  expect strongest(:seen(50), [:valid(41.5)]) == :seen(50)
}

test "flagged gates aren't dry air" {
  expect strongest(:no_data, [:missing, :blocked]) == :no_data
  expect strongest(:no_data, []) == :no_data
}

test "a flagged gate doesn't outdo an echo below 0 dBZ" {
  expect strongest(:no_data, [:missing, :valid(-50), :blocked]) == :seen(-50)
}
