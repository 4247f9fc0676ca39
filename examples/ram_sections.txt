.data 0x20000000 128
.bss  0x20000080 20000
