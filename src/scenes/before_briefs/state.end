
2929736363 5501 21 2 4291
