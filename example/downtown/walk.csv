from,to,seconds
1st & Pine,110 Pine St,40
110 Pine St,2nd & Pine,70
2nd & Pine,220 Pine St,45
220 Pine St,3rd & Pine,65
3rd & Pine,340 Pine St,170
340 Pine St,4th & Pine,50
1st & Oak,150 Oak St,75
150 Oak St,2nd & Oak,35
2nd & Oak,3rd & Oak,110
3rd & Oak,375 Oak St,185
375 Oak St,4th & Oak,35
1st & Pine,1st & Oak,90
2nd & Pine,2nd & Oak,90
3rd & Pine,Market Arcade,40
Market Arcade,3rd & Oak,50
4th & Pine,4th & Oak,90
