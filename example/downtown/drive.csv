from,to,seconds,one_way
Depot,1st & Pine,720,no
1st & Pine,2nd & Pine,60,yes
2nd & Pine,3rd & Pine,60,yes
3rd & Pine,4th & Pine,90,yes
4th & Pine,4th & Oak,60,no
4th & Oak,3rd & Oak,90,yes
3rd & Oak,2nd & Oak,60,yes
2nd & Oak,1st & Oak,60,yes
1st & Oak,1st & Pine,45,no
2nd & Pine,2nd & Oak,45,yes
