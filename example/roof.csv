corner,x,y,z
A1,0,0,6000.0
B1,1200,0,6288.0
C1,2400,0,6432.0
D1,4200,0,6378.0
A2,0,1200,6120.0
B2,1200,1200,6415.9
C2,2400,1200,6567.7
D2,4200,1200,6525.5
A3,0,2400,6240.0
B3,1200,2400,6559.4
C3,2400,2400,6734.8
D3,4200,2400,6728.0
