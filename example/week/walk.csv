from,to,seconds
North,Office,60
North,Shop,100
Office,Shop,70
South,Shop,240
