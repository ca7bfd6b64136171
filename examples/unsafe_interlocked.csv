name,x,y,z,length,width,height,weight,limit
a,0,0,0,400,400,300,10,200
b,0,400,0,400,400,300,10,200
left,0,0,300,250,800,100,1,200
right,250,0,300,250,800,100,1,200
c,200,0,400,540,400,100,1,200
d,200,400,400,540,400,100,1,200
heavy,540,0,500,200,800,200,100,0
