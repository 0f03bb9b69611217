File,Result,Note
L-1041,ok,
L-1187,x,"Unsigned, undated"
L-1203,,
