time,place,celsius
2027-01-05 06:00,Cold room,3.2
2027-01-05 06:00,Packing hall,14.0
2027-01-05 07:00,Cold room,2.8
2027-01-05 07:00,Packing hall,15.0
2027-01-05 08:00,Cold room,2.1
2027-01-05 08:00,Packing hall,16.0
2027-01-05 09:00,Cold room,2.1
2027-01-05 09:00,Packing hall,17.0
2027-01-05 10:00,Cold room,2.9
2027-01-05 10:00,Packing hall,18.0
2027-01-05 11:00,Cold room,3.2
2027-01-05 11:00,Packing hall,18.8
2027-01-05 12:00,Cold room,2.7
2027-01-05 12:00,Packing hall,19.5
2027-01-05 13:00,Cold room,2.0
2027-01-05 13:00,Packing hall,19.9
2027-01-05 14:00,Cold room,2.2
2027-01-05 14:00,Packing hall,20.0
2027-01-05 15:00,Cold room,3.0
2027-01-05 16:00,Cold room,3.2
2027-01-05 17:00,Cold room,2.5
2027-01-05 18:00,Cold room,2.0
2027-01-05 19:00,Cold room,2.3
2027-01-05 20:00,Cold room,3.1
2027-01-05 21:00,Cold room,3.1
2027-01-05 22:00,Cold room,2.4
2027-01-05 23:00,Cold room,2.0
2027-01-06 00:00,Cold room,2.5
2027-01-06 01:00,Cold room,3.1
2027-01-06 02:00,Cold room,3.0
2027-01-06 03:00,Cold room,2.3
2027-01-06 04:00,Cold room,2.0
2027-01-06 05:00,Cold room,2.6
2027-01-06 06:00,Cold room,3.2
2027-01-06 06:00,Packing hall,14.0
2027-01-06 06:00,Dock,12.2
2027-01-06 07:00,Cold room,2.9
2027-01-06 07:00,Packing hall,15.0
2027-01-06 07:00,Dock,14.5
2027-01-06 08:00,Cold room,2.2
2027-01-06 08:00,Packing hall,16.0
2027-01-06 08:00,Dock,17.0
2027-01-06 09:00,Cold room,2.1
2027-01-06 09:00,Packing hall,17.0
2027-01-06 09:00,Dock,19.5
2027-01-06 10:00,Cold room,2.7
2027-01-06 10:00,Packing hall,18.0
2027-01-06 10:00,Dock,21.8
2027-01-06 11:00,Cold room,3.2
2027-01-06 11:00,Packing hall,18.8
2027-01-06 11:00,Dock,23.7
2027-01-06 12:00,Cold room,2.8
2027-01-06 12:00,Packing hall,19.5
2027-01-06 12:00,Dock,25.2
2027-01-06 12:00,Truck 1,4.2
2027-01-06 13:00,Cold room,2.1
2027-01-06 13:00,Packing hall,19.9
2027-01-06 13:00,Dock,26.2
2027-01-06 13:00,Truck 1,4.5
2027-01-06 14:00,Cold room,2.1
2027-01-06 14:00,Packing hall,20.0
2027-01-06 14:00,Dock,26.5
2027-01-06 14:00,Truck 1,5.2
2027-01-06 15:00,Cold room,2.9
2027-01-06 15:00,Dock,26.2
2027-01-06 15:00,Truck 1,5.8
2027-01-06 16:00,Cold room,3.2
2027-01-06 16:00,Dock,25.2
2027-01-06 16:00,Truck 1,5.6
2027-01-06 17:00,Cold room,2.7
2027-01-06 17:00,Dock,23.7
2027-01-06 17:00,Truck 1,4.9
2027-01-06 18:00,Cold room,2.0
2027-01-06 18:00,Dock,21.8
2027-01-06 18:00,Truck 1,4.3
2027-01-06 19:00,Cold room,2.2
2027-01-06 19:00,Truck 1,4.3
2027-01-06 20:00,Cold room,3.0
2027-01-06 20:00,Truck 1,5.0
2027-01-06 21:00,Cold room,3.2
2027-01-06 21:00,Truck 1,5.7
2027-01-06 22:00,Cold room,2.5
2027-01-06 22:00,Truck 1,5.7
2027-01-06 22:00,Airport store,4.0
2027-01-06 23:00,Cold room,2.0
2027-01-06 23:00,Airport store,3.6
2027-01-07 00:00,Cold room,2.3
2027-01-07 00:00,Dock,8.8
2027-01-07 00:00,Airport store,3.1
2027-01-07 01:00,Cold room,3.1
2027-01-07 01:00,Dock,7.8
2027-01-07 01:00,Airport store,3.0
2027-01-07 02:00,Cold room,3.1
2027-01-07 02:00,Dock,7.5
2027-01-07 02:00,Airport store,3.4
2027-01-07 02:00,Truck 2,4.0
2027-01-07 03:00,Cold room,2.4
2027-01-07 03:00,Dock,7.8
2027-01-07 03:00,Airport store,3.8
2027-01-07 03:00,Truck 2,4.0
2027-01-07 04:00,Cold room,2.0
2027-01-07 04:00,Dock,8.8
2027-01-07 04:00,Airport store,4.0
2027-01-07 04:00,Truck 2,4.0
2027-01-07 05:00,Cold room,2.5
2027-01-07 05:00,Dock,10.3
2027-01-07 05:00,Airport store,3.7
2027-01-07 05:00,Truck 2,4.0
2027-01-07 06:00,Cold room,3.1
2027-01-07 06:00,Packing hall,14.0
2027-01-07 06:00,Dock,12.2
2027-01-07 06:00,Airport store,3.2
2027-01-07 07:00,Cold room,3.0
2027-01-07 07:00,Packing hall,15.0
2027-01-07 07:00,Dock,14.5
2027-01-07 07:00,Airport store,3.0
2027-01-07 08:00,Cold room,2.3
2027-01-07 08:00,Packing hall,16.0
2027-01-07 08:00,Dock,17.0
2027-01-07 08:00,Airport store,3.2
2027-01-07 08:00,Truck 2,8.3
2027-01-07 09:00,Cold room,2.0
2027-01-07 09:00,Packing hall,17.0
2027-01-07 09:00,Dock,19.5
2027-01-07 09:00,Airport store,3.7
2027-01-07 09:00,Truck 2,9.8
2027-01-07 10:00,Cold room,2.6
2027-01-07 10:00,Packing hall,18.0
2027-01-07 10:00,Dock,21.8
2027-01-07 10:00,Airport store,4.0
2027-01-07 10:00,Truck 2,11.2
2027-01-07 11:00,Cold room,3.2
2027-01-07 11:00,Packing hall,18.8
2027-01-07 11:00,Dock,23.7
2027-01-07 11:00,Airport store,3.8
2027-01-07 11:00,Truck 2,12.7
2027-01-07 12:00,Cold room,2.9
2027-01-07 12:00,Packing hall,19.5
2027-01-07 12:00,Dock,25.2
2027-01-07 12:00,Airport store,3.3
2027-01-07 12:00,Truck 2,14.2
