2026-10-25 00:58:10 backup started
2026-10-25 01:20:05 slow query
2026-10-25 01:41:30 database unreachable
  at Pool.connect(pool.py:88)
2026-10-25 02:03:00 recovered
