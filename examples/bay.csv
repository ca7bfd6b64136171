name,x,y,z,length,width,height,weight,limit
front-top,0,400,300,600,400,300,6,20
back-top,0,0,300,600,400,300,5,20
front-low,0,400,0,600,400,300,12,50
back-low,0,0,0,600,400,300,10,50
side,600,0,0,600,400,300,8,50
