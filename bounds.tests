expect Bounds { lower: 3, upper: 3 }.exact() == 3
expect Bounds { lower: 3, upper: 4 }.exact() is none
expect "{Bounds { lower: 3, upper: 3 }}" == "3"
