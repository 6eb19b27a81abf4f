window,rest,periods
day,10h,2
day,6h,1
week,77h,
