Archive member included to satisfy reference by file (symbol)

libx.a(a.o)                   main.o (a)
libx.a(b.o)                   main.o (b)

Discarded input sections

 .text          0x0000000000000000        0x0 main.o
 .data          0x0000000000000000        0x0 main.o
 .bss           0x0000000000000000        0x0 main.o
 .comment       0x0000000000000000       0x28 main.o
 .note.GNU-stack
                0x0000000000000000        0x0 main.o
 .text          0x0000000000000000        0x0 libx.a(a.o)
 .data          0x0000000000000000        0x0 libx.a(a.o)
 .bss           0x0000000000000000        0x0 libx.a(a.o)
 .comment       0x0000000000000000       0x28 libx.a(a.o)
 .note.GNU-stack
                0x0000000000000000        0x0 libx.a(a.o)
 .text          0x0000000000000000        0x0 libx.a(b.o)
 .data          0x0000000000000000        0x0 libx.a(b.o)
 .bss           0x0000000000000000        0x0 libx.a(b.o)
 .text.hook     0x0000000000000000        0xf libx.a(b.o)
 .comment       0x0000000000000000       0x28 libx.a(b.o)
 .note.GNU-stack
                0x0000000000000000        0x0 libx.a(b.o)

Memory Configuration

Name             Origin             Length             Attributes
FLASH            0x0000000008000000 0x0000000000000400 xr
RAM              0x0000000020000000 0x0000000000002000 xrw
*default*        0x0000000000000000 0xffffffffffffffff

Linker script and memory map


.text           0x0000000008000000      0x830
 *(.vectors)
 *(.text*)
 .text.reset    0x0000000008000000        0xc main.o
                0x0000000008000000                reset
 .text.hook     0x000000000800000c       0x15 libx.a(a.o)
                0x000000000800000c                hook
 .text.a        0x0000000008000021        0xf libx.a(a.o)
                0x0000000008000021                a
 .text.b        0x0000000008000030       0x16 libx.a(b.o)
                0x0000000008000030                b
 *(.rodata*)
 *fill*         0x0000000008000046       0x1a 
 .rodata.tab    0x0000000008000060      0x7d0 libx.a(a.o)
                0x0000000008000060                tab

.bss            0x0000000020000000        0x8
 *(.bss*)
 .bss.v         0x0000000020000000        0x4 libx.a(a.o)
                0x0000000020000000                v
 .bss.w         0x0000000020000004        0x4 libx.a(b.o)
                0x0000000020000004                w

/DISCARD/
 *(.note*)
 *(.comment)
 *(.iplt)
 *(.rela*)
 *(.got*)
 *(.igot*)
LOAD main.o
LOAD libx.a
OUTPUT(a.out elf64-x86-64)

Cross Reference Table

Symbol                                            File
_GLOBAL_OFFSET_TABLE_                             main.o
a                                                 libx.a(a.o)
                                                  main.o
b                                                 libx.a(b.o)
                                                  main.o
hook                                              libx.a(a.o)
reset                                             main.o
tab                                               libx.a(a.o)
v                                                 libx.a(a.o)
w                                                 libx.a(b.o)
