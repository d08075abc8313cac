expect one_by_one([]) == 0 and one_by_one([none, none, 0, 1, none, none, 2, none]) == 8
expect one_by_one([0, 1]) == 0 and one_by_one([1, 0]) == 1 and one_by_one([1, 0, none, 1, 0]) == 4
