HDR PA-1001      003 CHANGE 2026-03-01
FLD AREA         CITY
TRL 0000000002
