The mainland
65.6,168 66.5,164.5 66.1,161.5 67,162.5 68.3,166.5 69,163.8 70.3,161.5 71.3,156.6 70.6,152
70.1,145 69.6,140.5 68.9,136.5 69.6,133.5 70.4,128 69.4,125.5 69.8,122 68.8,115.5 67.8,115
67.7,110 68.7,106.5 67.8,102 68,98 69.5,95 70.5,96.5 71.9,94.5 69.7,91.5 68.4,89.5 67.3,87.5
69.8,85.3 69.2,81.8 67,81.5 66.2,85.5 64.2,88 63,91 61,94 58.9,94.7 58.7,93.1 57.1,92.4
56.9,89 55.3,85 55.1,82.4 53,82.2 51.3,80.2 51.5,78.9 54.4,79.4 55.8,77 57.6,76.7 58.8,78.5
60.3,77.5 62.4,77.8 62.2,73.6 61,71 60.9,69.6 59,69.4 58.3,67.6 60.3,64.6 58,62.3 55.8,60.3
54.6,57.6 53.4,55.9 52,55.8 50.3,60 50.2,66.3 49.2,68 47,70.8 48.5,68 49.2,65.5 48.6,64.2
47.9,65.5 46.3,64.4 45.7,62 46.9,60.5 45.8,59.9 44.6,63.4 43.5,65.6 44.4,66.1 45.5,64.7
44.9,67 43.7,70.1 42.4,71 41.7,70 41.2,72.6 40.5,74 39,74.8 39.5,75.5 38.4,75.1 37.2,75.9
39.1,76.3 36.9,76.2 35.4,75.6 34.6,76.8 33.8,78.5 32.2,80.6 30.7,81.5 28.5,80.6 26.6,80
25.2,80.5 25.3,81.1 27.7,82.7 29,82.8 30.1,84 29.7,85.2 30.4,86.6 30.2,89.3 29.1,89.2
29.2,91 29.7,93.6 28.2,96.7 27,97.5 25.8,97.2 22.6,97.8 20.5,97 18.8,95.8 18.2,94.4 18.7,91.6
19.7,90.7 21,90.3 21.5,87.1 20,87.4 18.2,88 16,88.8 15.8,87 15.9,84.6 15,83.3 12.5,83.6
11,83.8 9,82 8.8,81 9.6,79.4 9.2,78 8.1,76.8 9.5,75.7 11,74.8 11.3,73.2 12.4,71.7 11,71.4
12,70 10.6,68.1 10.6,66.2 10.1,65 10.7,62.2 9.8,61.6 8.6,60.3 6.9,58.2 6,56.8 5.9,54.2
4.4,51.6 1.8,50 0.1,50.4 -0.7,47.6 -2.4,44.3 -2.9,40 -5.2,35.5 -8.5,34.9 -13,38.6 -18,39.4
-22.8,42 -25,48 -28.5,48.8 -34.7,54.3 -34.5,58 -38,57.6 -41,63 -46,67.4 -52,68.6 -55,66
-53,74 -46,75 -37,73.4 -30,71.4 -18.5,70.3 -15,75.6 -7,80 -4.7,81.3 -3,79.9 -2.2,80.9
0.8,80 2.4,78.5 3.9,77.2 6.6,77.4 8.3,78.3 8.9,79.4 8.1,80.4 7.3,80.1 7.3,80.9 8.2,82.2
8.4,83.5 9.5,84.5 9.9,85.6 11.1,85.8 13,87.6 13.2,88.7 14,91.4 16.1,94.3 15.7,96.5 16.8,99.9
18.2,103.3 20.3,105.6 21.5,105.3 23.2,106.5 25.6,109.3 26.6,109.3 28,111 29.2,112.2 31.2,113.2
31.7,114.8 30.1,114.6 28.2,112.9 26,111.3 24.2,110.4 23.2,109.4 22.9,110 24.6,112.1 26,112.3
27.7,115 28.3,114.1 29.8,115.7 32.6,117.2 33.9,118.5 34.5,120.5 36.4,121.9 38,123 40.4,124.4
42.8,124.5 46.2,124 48.3,124.7 48.2,122.7 49.3,123.1 50.9,127.4 52.5,128.4 54.4,130.4
56.2,132.6 58.2,136.4 59.6,139.8 60.1,144.4 60.9,147.5 59.9,149 59.2,151.7 61.2,150.4
59.2,154 58.2,154.2 56,158.6 54.6,164.4 56,161 57.6,157.8 58.8,157.4 58.7,161.8 59.9,162.3
60,164.2 61.5,166 63.1,164.4 63.6,161 64.7,161.2 64.5,165.8

Greenland
59.9,43.8 61,48.4 64,51.7 67,53.8 69.3,51.2 70.7,54.4 72.4,55.6 75.4,58.6 76.1,68 78.2,72.5
80,65.5 82,59 83.5,35 81.4,12.5 77,18.5 73.5,20.6 70.2,22.2 68.2,31 65.7,37.5 64.6,40.5 62,42.3

Baffin Island
73.7,85.5 73.6,78 72.2,75 70.5,68.6 68.7,67.2 66.7,61.5 65,63.8 66.2,67.5 64.6,65.2 62.8,64.7
63.5,68.3 61.9,66.2 62.9,71.4 64.4,74.5 64.5,78.1 65.4,77.4 65.6,74 67.2,72.5 68.6,75.2
70,79 70,86 71,89.2 72.7,89.2

Victoria Island
72.9,117.5 73.2,114 72.6,110 73.4,106 71,104.4 69.8,101.2 68.9,103 69.3,107 68.5,113.2
69.5,116.8 70.3,113 70.7,117.6 71.7,118.8

Banks Island
74.3,124.6 74.3,119.5 73.5,116.8 72.2,120 71.1,123 72,125.7

Prince of Wales Island
73.9,100.5 73.7,97.4 72.2,96.7 71.3,98.8 72.8,102.3

Somerset Island
74.1,95 73.9,90.5 72.7,92.6 72.3,95

Melville Island
76.3,116 75.6,111.5 76.6,109 75.7,105.6 75,107 74.5,112.6 75.2,117.4

Bathurst Island
76.5,103.5 76.5,98 75.1,97.8 75.2,101.5

Devon Island
76.9,95.5 75.7,89 75.7,81 74.6,80.2 74.6,91.2

Ellesmere Island
76.4,89 76.3,80 78.7,75 80.3,70 82.3,62 83,75 81.4,91.5 79.9,96 78.2,91.5 78,86.5

Southampton Island
65.8,85.4 64.8,82 63.7,80.3 63.9,83.2 63.1,85.3 63.6,87 64.3,86.2

Newfoundland
51.6,55.6 49.8,56.4 49.3,53.6 47.5,52.7 46.7,53.4 47.6,55.6 47.7,59.3 49.6,58

Vancouver Island
50.7,128.4 50,125.6 48.6,123.6 49.2,126

Haida Gwaii
54.1,133.1 54,131.7 52.1,131.1

Kodiak Island
58.2,152.5 57.4,152.3 56.8,154 57.4,154.6

Cuba
21.9,84.8 22.9,83.3 23.1,81 22.2,78.2 21.1,75.9 20.2,74.2 19.9,77.6 20.7,77.3 21.6,79.2
22.5,82.2

Hispaniola
19.9,73.1 19.8,70.6 18.6,68.4 18.2,70.6 17.7,71.4 18.4,74.4 18.7,72.5

Jamaica
18.4,78.3 18.4,76.9 17.9,76.2 17.8,77.4

Puerto Rico
18.5,67.2 18.4,65.7 18,65.8 18,67.1

Andros
25.2,78.2 24.5,77.6 23.7,77.6 24.5,78.4

Great Inagua
21.3,73.6 21.4,73 20.9,73.1 20.9,73.7

Lake Superior
46.7,92 48,89.6 48.9,88 48.6,86.3 47.8,85 46.6,84.6 46.5,87.2 47.1,88.4

Lake Michigan
45.9,85.2 44.7,86.1 42.7,86.2 41.7,87.2 42.9,87.9 45.4,87.1

Lake Huron
46,84.3 45.9,81 44.6,80 44.8,81.4 43.1,82.2 43.9,83.6 45,83.3

Lake Erie
41.7,83.4 42.6,81.3 42.8,79 41.5,81.8

Lake Ontario
43.3,79.7 43.9,78.5 44.1,76.3 43.3,76.7

Lake Winnipeg
53.8,98.9 53.6,97.7 50.5,96.4 50.6,97 52.2,97.8

Lake Athabasca
58.7,111 59.6,109 59.3,106.6 59,109

Great Slave Lake
61.1,116.8 61.9,115.2 62.6,115.3 62.1,113.4 62.8,109.6 61.4,113.3 60.9,115

Great Bear Lake
65.1,123.3 66,122 66.2,124.6 66.9,119.8 66.2,117.8 65,120.6

Lake Nicaragua
12.1,85.8 11.9,85.2 11.1,84.8 11.4,85.6
