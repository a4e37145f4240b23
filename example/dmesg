[86000.100000] sda: reset
[86012.350000] sda offline
[    0.000000] Linux version 6.1
[    4.200000] eth0 up
