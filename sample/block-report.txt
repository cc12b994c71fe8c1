Scene  Lines    Old    New  Change  Heading
4:1       10    3/8    1/8    -2/8  EXT. BALOGUN MARKET - DAWN
4:2       46    4/8    7/8    +3/8  INT. ỌLÁDÚNNÍ'S STALL - CONTINUOUS
4:3       25    1/8    4/8    +3/8  INT. DANFO - MOVING - DAY
4:4        9    3/8    1/8    -2/8  EXT. ṢADÉ'S COMPOUND - DAY
4:5        6    1/8    1/8       0  INT. ỌLÁDÚNNÍ'S STALL - NIGHT
5:1       17    1/8    2/8    +1/8  INT. ỌLÁDÚNNÍ'S STALL - DAY
5:1A       4    1/8    1/8       0  INT. DANFO - MOVING - DAY
5:2        4    1/8    1/8       0  EXT. BALOGUN MARKET - DUSK
Total    121  1 7/8  2 2/8    +3/8

Episode  Pages    Old    New  Change  Status
4            2  1 4/8  1 6/8    +2/8  wraps Tue 12 Jan
5            1    3/8    4/8    +1/8  1/8 not scheduled

Day         Allowance  Old    New  Change  Verdict          Scenes
Mon 11 Jan          1  6/8  1 2/8    +4/8  NOW OVER by 2/8  4:2 4:5 5:1
Tue 12 Jan          1    1    7/8    -1/8  fits             4:1 4:3 4:4 5:1A

Days over their allowance: 1 of 2. The old estimate missed 1.
Scenes not scheduled: 5:2
