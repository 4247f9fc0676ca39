0x2001_FFFF +--------------+
            | SRAM 128 KiB |        +---------------+
            +--------------+       /| Settings  8K  |
            :   reserved   :      / +---------------+
            +--------------+-----'  |      ...      |
            |              |        +---------------+ 0x0807_0000
            | Flash        |        | Application   |
            | 512 KiB      |        +---------------+
0x0800_0000 +--------------+-----.  | Bootloader    |
                                  \ | 32K           |
                                   \+---------------+
