time,latency ms
2026-06-01 03:00,210
2026-06-01 03:01,205
2026-06-01 03:02,640
2026-06-01 03:03,215
2026-06-01 03:04,208
2026-06-01 03:05,220
2026-06-01 03:06,610
2026-06-01 03:07,680
2026-06-01 03:08,655
2026-06-01 03:09,630
2026-06-01 03:10,230
2026-06-01 03:11,210
