zone,place,opens,closes,limit_minutes,days
N1,North,07:00,18:00,30,Mon-Fri
N1,North,09:00,13:00,60,Sat
S1,South,22:00,06:00,,
