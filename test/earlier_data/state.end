
3409457773 9549 18 2 4953
