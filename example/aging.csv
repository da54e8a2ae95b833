flower,celsius,rate
Rose,0,0.2
Rose,5,0.4
Rose,10,0.9
Rose,20,2.6
Rose,30,6
Carnation,0,0.1
Carnation,5,0.3
Carnation,10,0.6
Carnation,20,1.8
Carnation,30,4.5
Lily,0,0.3
Lily,5,0.4
Lily,10,0.8
Lily,20,2.2
Lily,25,3.5
