HDR PA-1001      005 CHANGE 2026-11-01
FLD AREA         RURAL
TRL 0000000002
