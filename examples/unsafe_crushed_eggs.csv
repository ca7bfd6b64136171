name,x,y,z,length,width,height,weight,limit
drum,0,0,0,600,400,300,20,200
eggs,1100,0,0,100,400,300,2,20
board,0,0,300,1200,400,20,2,200
heavy,1100,0,320,100,400,200,100,0
