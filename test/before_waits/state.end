
2125802039 8770 13 2 4518
