place,kind
Packing hall,room
Cold room,room
Dock,room
Truck 1,truck
Truck 2,truck
Airport store,room
T-01,trolley
T-02,trolley
T-03,trolley
T-04,trolley
T-05,trolley
