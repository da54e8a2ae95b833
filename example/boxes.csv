box,flower,packed,vase_days,order
B-101,Rose,2027-01-05 06:00,11,A-1041
B-102,Rose,2027-01-05 06:10,11,A-1041
B-103,Lily,2027-01-05 07:00,10,A-1042
B-104,Lily,2027-01-05 07:10,10,A-1042
B-105,Lily,2027-01-05 07:20,10,A-1042
B-106,Rose,2027-01-05 08:00,12,A-1043
B-107,Rose,2027-01-05 08:10,12,A-1043
B-108,Rose,2027-01-05 08:20,12,A-1043
B-109,Rose,2027-01-05 08:30,12,A-1043
B-110,Rose,2027-01-06 06:00,12,A-1044
B-111,Rose,2027-01-06 06:10,12,A-1044
B-112,Rose,2027-01-06 06:20,12,A-1044
B-113,Carnation,2027-01-06 07:00,14,A-1045
B-114,Carnation,2027-01-06 07:10,14,A-1045
B-115,Carnation,2027-01-06 07:20,14,A-1045
B-116,Rose,2027-01-06 13:00,12,A-1046
B-117,Rose,2027-01-06 13:10,12,A-1046
B-118,Rose,2027-01-06 13:20,12,A-1046
B-119,Carnation,2027-01-06 13:00,14,
B-120,Carnation,2027-01-06 13:10,14,
