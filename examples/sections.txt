# name   start        size     load address
.boot    0x0800_0000  0x6000
.text    0x0800_8000  0x67C00
.data    0x2000_0000  0x800    0x0806_FC00
.bss     0x2000_0800  0x3800
