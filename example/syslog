Oct 25 00:45:00 db smartd: sda is failing
Oct 25 01:41:28 db kernel: sda offline
Oct 25 02:02:10 db kernel: eth0 up
