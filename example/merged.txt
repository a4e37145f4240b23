# Each entry's earliest and latest possible time, in UTC. ? means that there's no bound.
# app.log:2: the evidence doesn't settle which pass of a repeated hour this is
# syslog:1: the matches put the first stamp in 2026
# dmesg:3: the count falls, so this is taken as a new boot. If it's jitter, use --slack
  2026-10-24 23:58:10.000000 .. 23:58:10.999999  app.log:1  2026-10-25 00:58:10 backup started
[ order uncertain between files: 2 entries
| 2026-10-25 00:20:05.000000 .. 01:20:05.999999  app.log:2  2026-10-25 01:20:05 slow query
| 2026-10-25 00:45:00.000000 .. 00:45:00.999999  syslog:1   Oct 25 00:45:00 db smartd: sda is failing
]
  2026-10-25 01:41:15.750000 .. 01:41:16.749999  dmesg:1    [86000.100000] sda: reset
[ order uncertain between files: 2 entries
| 2026-10-25 01:41:28.000000 .. 01:41:28.999999  syslog:2   Oct 25 01:41:28 db kernel: sda offline
| 2026-10-25 01:41:28.000000 .. 01:41:28.999999  dmesg:2    [86012.350000] sda offline
]
  2026-10-25 01:41:30.000000 .. 01:41:30.999999  app.log:3  2026-10-25 01:41:30 database unreachable
                                                              at Pool.connect(pool.py:88)
  2026-10-25 02:02:05.800000 .. 02:02:06.799999  dmesg:3    [    0.000000] Linux version 6.1
[ order uncertain between files: 2 entries
| 2026-10-25 02:02:10.000000 .. 02:02:10.999999  syslog:3   Oct 25 02:02:10 db kernel: eth0 up
| 2026-10-25 02:02:10.000000 .. 02:02:10.999999  dmesg:4    [    4.200000] eth0 up
]
  2026-10-25 02:03:00.000000 .. 02:03:00.999999  app.log:5  2026-10-25 02:03:00 recovered
