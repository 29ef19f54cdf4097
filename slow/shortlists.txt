exact 1: 384 adds exactly 59979, for exactly 59979
exact 2: 979 adds exactly 59926, for exactly 119905
exact 3: 986 adds exactly 59860, for exactly 179765
exact 50: 283 adds exactly 56660, for exactly 2916509
exact 1000: 277 adds exactly 17756, for exactly 34938442
huge 1: 18 adds exactly 249452, for exactly 249452
huge 2: 893 adds exactly 248275, for exactly 497727
huge 3: 746 adds exactly 247073, for exactly 744800
huge 50: 55 adds exactly 195560, for exactly 11076709
sampled 1: 437 adds about 100743 (99568 to 101932), for about 100743 (99568 to 101295)
sampled 2: 337 adds about 100484 (99310 to 101671), for about 201227 (199059 to 202005)
sampled 3: 84 adds about 100240 (99068 to 101426), for about 301467 (298343 to 302419)
sampled 50: 397 adds about 90999 (89883 to 92129), for about 4785527 (4747212 to 4789311)
sampled 1000: 287 adds about 13113 (12690 to 13550), for about 43223490 (43212126 to 43234857)
many 1: 2 adds exactly 4000, for exactly 4000
many 2: 9330 adds exactly 4000, for exactly 8000
many 3: 19034 adds exactly 3998, for exactly 11998
many 50: 11566 adds exactly 3795, for exactly 195252
many 4606: 6517 adds exactly 1, for exactly 3000000
mixed 1: 397 adds about 65973 (65349 to 66604), for about 65973 (65349 to 66266)
mixed 2: 437 adds about 65875 (65251 to 66505), for about 131848 (130696 to 132261)
mixed 3: 607 adds about 65707 (65084 to 66336), for about 197555 (195895 to 198059)
mixed 50: 993 adds about 61700 (61096 to 62310), for about 3188599 (3168082 to 3190621)
led 1: 0 adds exactly 250000, for exactly 250000
led 2: 1 adds exactly 250000, for exactly 500000
led 3: 2 adds exactly 250000, for exactly 750000
led 50: 965 adds exactly 216134, for exactly 11973707
