parcel,address,kg
P01,375 Oak St,6.5
P02,110 Pine St,12
P03,Market Arcade,24
P04,150 Oak St,3.2
P05,340 Pine St,18
P06,220 Pine St,9
P07,Market Arcade,21.5
P08,110 Pine St,27
P09,375 Oak St,2
P10,220 Pine St,85
P11,9 Elm St,1.4
