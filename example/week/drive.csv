from,to,seconds,one_way
Depot,North,600,no
North,South,300,no
