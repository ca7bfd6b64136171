name,x,y,z,length,width,height,weight,limit
soap,700,0,350,200,400,200,12,50
drum,100,0,350,200,400,200,10,50
post,400,0,0,400,400,300,30,200
plank,100,0,300,1000,400,50,2,200
