08048000-08148000 r-xp 00000000 08:01 10   /opt/convert
08148000-08200000 rw-p 00100000 08:01 10   /opt/convert
08200000-10000000 rw-p 00000000 00:00 0    [heap]
60000000-60010000 rw-p 00000000 00:00 0
a0000000-a0008000 r-xp 00000000 08:01 11   /opt/lens.so
a0008000-a0010000 rw-p 00008000 08:01 11   /opt/lens.so
f7ffa000-f7ffd000 r-xp 00000000 00:00 0    [vdso]
ff7e2000-ff803000 rw-p 00000000 00:00 0    [stack]
