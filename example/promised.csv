parcel,address,kg,deliver_by
P01,110 Pine St,12,08:20
P02,Market Arcade,24,10:30
P03,Market Arcade,6,
P04,220 Pine St,9,08:20
P05,150 Oak St,3.2,
