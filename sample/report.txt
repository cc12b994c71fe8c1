Scene  Lines    Old    New  Change  Heading
1         10    3/8    1/8    -2/8  EXT. BALOGUN MARKET - DAWN
2         46    4/8    7/8    +3/8  INT. ỌLÁDÚNNÍ'S STALL - CONTINUOUS
3         25    1/8    4/8    +3/8  INT. DANFO - MOVING - DAY
4          9    3/8    1/8    -2/8  EXT. ṢADÉ'S COMPOUND - DAY
5          6    1/8    1/8       0  INT. ỌLÁDÚNNÍ'S STALL - NIGHT
Total     96  1 4/8  1 6/8    +2/8

Day         Allowance  Old  New  Change  Verdict          Scenes
Mon 11 Jan      1 2/8  5/8    1    +3/8  fits             2 5
Tue 12 Jan        4/8  4/8  5/8    +1/8  NOW OVER by 1/8  1 3
Wed 13 Jan        2/8  3/8  1/8    -2/8  now fits         4

Days over their allowance: 1 of 3. The old estimate missed 1.
