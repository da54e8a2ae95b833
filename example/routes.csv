route,hours_before_due,place,celsius
London,73,Packing hall,19
London,12,Cold room,3
London,10.5,Dock,22
London,0,Truck 1,5
Paris,45,Cold room,3
Paris,40,Truck 1,5
Paris,10,Airport store,3.5
Paris,6,,
Paris,0,,5
