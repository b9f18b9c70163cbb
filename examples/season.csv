line,time,x,y,depth
Port,0,0,0,8.0
Port,10,4,4,8.2
Port,20,4,0,8.1
Port,30,0,4,8.3
East1,100,0,100,50.0
East1,110,200,100,52.0
Turn1,120,220,120,52.9
Turn1,130,80,200,54.1
Turn1,140,120,200,54.4
North1,150,100,200,53.4
North1,160,100,0,49.4
Turn2,170,50,0,48.7
Turn2,180,50,150,51.9
