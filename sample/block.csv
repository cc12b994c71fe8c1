day,allowance,scenes
Mon 11 Jan,1,4:2 4:5 5:1
Tue 12 Jan,1,4:1 4:3 4:4 5:1A
