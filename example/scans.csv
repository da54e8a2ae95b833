time,item,into
2027-01-05 06:00,B-101,T-01
2027-01-05 06:00,T-01,Packing hall
2027-01-05 06:00,T-02,Packing hall
2027-01-05 06:00,T-03,Packing hall
2027-01-05 06:10,B-102,T-01
2027-01-05 07:00,B-103,T-02
2027-01-05 07:00,T-01,Cold room
2027-01-05 07:10,B-104,T-02
2027-01-05 07:20,B-105,T-02
2027-01-05 08:00,B-106,T-03
2027-01-05 08:10,B-107,T-03
2027-01-05 08:20,B-108,T-03
2027-01-05 08:30,B-109,T-03
2027-01-05 08:30,T-02,Cold room
2027-01-05 10:15,T-03,Cold room
2027-01-06 06:00,B-110,T-04
2027-01-06 06:00,T-04,Packing hall
2027-01-06 06:10,B-111,T-04
2027-01-06 06:20,B-112,T-04
2027-01-06 07:00,B-113,T-04
2027-01-06 07:10,B-114,T-04
2027-01-06 07:20,B-115,T-04
2027-01-06 08:10,T-04,Cold room
2027-01-06 09:00,T-02,Dock
2027-01-06 12:30,T-01,Truck 1
2027-01-06 13:00,B-116,T-05
2027-01-06 13:00,B-119,T-05
2027-01-06 13:00,T-05,Packing hall
2027-01-06 13:10,B-117,T-05
2027-01-06 13:10,B-120,T-05
2027-01-06 13:20,B-118,T-05
2027-01-06 14:00,T-05,Cold room
2027-01-06 16:20,T-02,Truck 1
2027-01-06 22:00,T-02,
2027-01-06 23:10,T-02,Airport store
2027-01-07 02:00,T-03,Dock
2027-01-07 03:30,T-03,Truck 2
2027-01-07 08:00,B-112,T-05
2027-01-07 08:15,T-04,unloaded
2027-01-07 08:30,T-04,Dock
