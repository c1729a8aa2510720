
1926920848 11538 7 4 10023
