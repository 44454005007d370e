expect spread(100, [60, 60, 60]) == [34, 33, 33]
expect spread(2, [60, 60, 60]) == [1, 1, 0]
expect spread(101, [10, 60, 0, 60]) == [10, 46, 0, 45]
expect spread(70, [10, 60]) == [10, 60]
expect spread(0, []).is_empty()
