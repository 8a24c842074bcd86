400 5 leaf green
300 7 crimson
200 5 pink
60 12 gold
