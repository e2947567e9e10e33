zone,place,opens,closes,limit_minutes
LZ-1,1st & Oak,06:00,18:00,15
LZ-2,2nd & Pine,07:00,10:00,30
LZ-2,2nd & Pine,14:00,16:00,20
LZ-3,3rd & Oak,11:00,15:00,30
LZ-4,4th & Pine,08:30,18:00,20
