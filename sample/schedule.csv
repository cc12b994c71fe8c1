day,allowance,scenes
Mon 11 Jan,1 2/8,2 5
Tue 12 Jan,4/8,1 3
Wed 13 Jan,2/8,4
