name,x,y,z,length,width,height,weight,limit
a,0,0,0,210,110,300,5,100
b,790,690,0,210,110,300,5,100
top,200,100,300,600,600,300,40,0
