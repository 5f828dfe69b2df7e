HDR PA-1001      004 RENEW  2027-01-01 2028-01-01
TRL 0000000001
