field,value,charge,factor
CAR1,SEDAN,365.00,
CAR1,SUV,730.00,
CAR2,SEDAN,365.00,
CAR2,SUV,730.00,
AREA,RURAL,,1
AREA,CITY,,1.5
ADDRESS,*,,
TRL 0000000008
