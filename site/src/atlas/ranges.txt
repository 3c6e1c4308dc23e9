The Brooks Range
68.2,160 68,152 68.8,144

The Alaska and Coast Ranges
61,154 63.2,150 62,143 60.3,137.5 57.5,130.5 52,125 47.5,121.3 42,122 37,118.5

The Rocky Mountains
65,133 62.5,127.5 57.5,124.5 52,117 47.5,113.3 43.5,109.7 39.5,106 35.8,105.7

The Great Basin's ranges
49,117.5 44.5,115 41,115.5 38.5,112 35,111

The western Sierra Madre
33,108.5 28,107.8 23,104.5 19.4,101 17.2,97

The eastern Sierra Madre
28,102 24,99.9 19.3,97.8

Central America's highlands
16,92.3 14.5,88.5 13.2,85.8

The Appalachians
34.8,84.3 37.8,80.3 41,77 44.3,71.7

The Andes
9,70.5 6,73.5 2,76.7 -2,78.6 -9,77.3 -16,69.5 -24,67.5 -34,70
