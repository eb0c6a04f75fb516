east,north,visibility,walls,Gallinazo,Wari,Chimú,Inca,plain,notes
0,0,90,0,0,0,0,0,0,
1,0,90,0,0,0,0,0,0,
2,0,80,0,0,0,0,0,0,
3,0,10,0,0,0,0,0,0,algarrobo thicket
4,0,80,0,0,0,0,0,0,
5,0,90,0,0,0,0,0,0,
6,0,90,0,0,0,0,0,0,
0,1,90,0,0,0,0,0,0,
1,1,80,0,0,4,6,0,14,
2,1,40,0,0,1,2,0,5,
3,1,,,,,,,,standing maize
4,1,,,,,,,,standing maize
5,1,70,3,0,0,9,1,2,adobe compound
6,1,90,0,0,0,0,0,0,
0,2,90,0,0,0,0,0,0,
1,2,90,0,0,0,1,0,3,
2,2,90,0,0,0,0,0,2,
3,2,90,0,0,0,0,0,0,
4,2,90,0,0,0,0,0,0,
5,2,90,0,0,0,0,0,0,
6,2,100,0,1,0,0,0,0,
