start,end,name
2026-06-01 03:06,2026-06-01 03:10,DB failover
