line,time,x,y,depth
East1,0,0,100,50.0
East1,10,100,100,51.0
East1,20,200,100,52.0
East1,30,300,100,53.0
East2,100,300,200,55.0
East2,110,200,200,54.0
East2,170,100,200,53.0
East2,180,0,200,52.0
North1,300,100,0,49.4
North1,310,100,150,52.4
North1,320,175,300,55.6
North2,400,250,300,56.7
North2,410,250,0,50.7
