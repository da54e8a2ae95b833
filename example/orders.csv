order,customer,due,promised_days,delivered,route
A-1041,Hotel Savanna,2027-01-06 16:00,8,2027-01-06 15:00,
A-1042,Bloom & Stem,2027-01-08 09:00,8,,
A-1043,De Vries Bloemen,2027-01-08 18:00,9,,
A-1044,Fleurs du Nord,2027-01-09 06:00,10,,Paris
A-1045,Nordmarkt,2027-01-09 12:00,13,,
A-1046,Kew Weddings,2027-01-09 15:00,9,,London
A-1047,Casa Flora,2027-01-11 09:00,9,,London
