HDR PA-1001      001 NEW    2026-01-01 2027-01-01
FLD CAR1         SEDAN
FLD AREA         RURAL
HDR PA-1001      002 CHANGE 2026-05-01
FLD CAR2         SUV
TRL 0000000005
