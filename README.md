# room

Tracks the gaps in a Linux process's address space, and explains why a large allocation may fail
while plenty of memory is free.
