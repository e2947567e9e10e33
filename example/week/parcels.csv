parcel,address,kg
P1,Shop,5
P2,Office,2
