name,x,y,z,length,width,height,weight,limit
tea,400,100,500,400,300,150,2.5,5
pasta,200,0,300,600,400,200,10,20
cans,0,0,0,600,400,300,24,120
rice,600,0,0,620,400,300,20,60
