0x2000_8000 +--------------+
            | Stack min 2K |
            +--------------+
            | Heap 8K      |
            +--------------+
            | .bss         |
            +--------------+
            | .data        |
0x2000_0000 +--------------+
