Archive member included to satisfy reference by file (symbol)

libx.a(can.o)                 main.o (can(int))
libx.a(lin.o)                 main.o (lin(int))

Discarded input sections

 .text          0x0000000000000000        0x0 main.o
 .data          0x0000000000000000        0x0 main.o
 .bss           0x0000000000000000        0x0 main.o
 .comment       0x0000000000000000       0x28 main.o
 .note.GNU-stack
                0x0000000000000000        0x0 main.o
 .group         0x0000000000000000        0x8 libx.a(can.o)
 .text          0x0000000000000000        0x0 libx.a(can.o)
 .data          0x0000000000000000        0x0 libx.a(can.o)
 .bss           0x0000000000000000        0x0 libx.a(can.o)
 .comment       0x0000000000000000       0x28 libx.a(can.o)
 .note.GNU-stack
                0x0000000000000000        0x0 libx.a(can.o)
 .group         0x0000000000000000        0x8 libx.a(lin.o)
 .text          0x0000000000000000        0x0 libx.a(lin.o)
 .data          0x0000000000000000        0x0 libx.a(lin.o)
 .bss           0x0000000000000000        0x0 libx.a(lin.o)
 .text._Z5clampi
                0x0000000000000000        0x8 libx.a(lin.o)
 .comment       0x0000000000000000       0x28 libx.a(lin.o)
 .note.GNU-stack
                0x0000000000000000        0x0 libx.a(lin.o)

Memory Configuration

Name             Origin             Length             Attributes
FLASH            0x0000000008000000 0x0000000000000400 xr
RAM              0x0000000020000000 0x0000000000002000 xrw
*default*        0x0000000000000000 0xffffffffffffffff

Linker script and memory map


.text           0x0000000008000000      0x830
 *(.vectors)
 *(.text*)
 .text.reset    0x0000000008000000       0x23 main.o
                0x0000000008000000                reset
 .text._Z5clampi
                0x0000000008000023        0x8 libx.a(can.o)
                0x0000000008000023                clamp(int)
 .text._Z3cani  0x000000000800002b       0x11 libx.a(can.o)
                0x000000000800002b                can(int)
 .text._Z3lini  0x000000000800003c        0xa libx.a(lin.o)
                0x000000000800003c                lin(int)
 *(.rodata*)
 *fill*         0x0000000008000046       0x1a 
 .rodata.tab    0x0000000008000060      0x7d0 libx.a(can.o)
                0x0000000008000060                tab

.bss            0x0000000020000000        0x4
 *(.bss*)
 .bss.v         0x0000000020000000        0x4 main.o
                0x0000000020000000                v

/DISCARD/
 *(.note*)
 *(.comment)
 *(.iplt)
 *(.rela*)
 *(.got*)
 *(.igot*)
LOAD main.o
LOAD libx.a
OUTPUT(a.out elf64-x86-64)

Cross Reference Table

Symbol                                            File
_GLOBAL_OFFSET_TABLE_                             main.o
can(int)                                          libx.a(can.o)
                                                  main.o
clamp(int)                                        libx.a(can.o)
                                                  libx.a(lin.o)
lin(int)                                          libx.a(lin.o)
                                                  main.o
reset                                             main.o
tab                                               libx.a(can.o)
v                                                 main.o
