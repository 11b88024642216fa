Archive member included to satisfy reference by file (symbol)

libx.a(crc.o)                 main.o (crc)
libx.a(fmt.o)                 main.o (fmt)
libx.a(dtoa.o)                libx.a(fmt.o) (dtoa)

Discarded input sections

 .text          0x0000000000000000        0x0 main.o
 .data          0x0000000000000000        0x0 main.o
 .bss           0x0000000000000000        0x0 main.o
 .note.GNU-stack
                0x0000000000000000        0x0 main.o
 .eh_frame      0x0000000000000000       0x30 main.o
 .text          0x0000000000000000        0x0 libx.a(crc.o)
 .data          0x0000000000000000        0x0 libx.a(crc.o)
 .bss           0x0000000000000000        0x0 libx.a(crc.o)
 .note.GNU-stack
                0x0000000000000000        0x0 libx.a(crc.o)
 .eh_frame      0x0000000000000000       0x30 libx.a(crc.o)
 .text          0x0000000000000000        0x0 libx.a(fmt.o)
 .data          0x0000000000000000        0x0 libx.a(fmt.o)
 .bss           0x0000000000000000        0x0 libx.a(fmt.o)
 .note.GNU-stack
                0x0000000000000000        0x0 libx.a(fmt.o)
 .eh_frame      0x0000000000000000       0x30 libx.a(fmt.o)
 .text          0x0000000000000000        0x0 libx.a(dtoa.o)
 .data          0x0000000000000000        0x0 libx.a(dtoa.o)
 .bss           0x0000000000000000        0x0 libx.a(dtoa.o)
 .note.GNU-stack
                0x0000000000000000        0x0 libx.a(dtoa.o)
 .eh_frame      0x0000000000000000       0x30 libx.a(dtoa.o)

Memory Configuration

Name             Origin             Length             Attributes
FLASH            0x0000000008000000 0x0000000000000400 xr
RAM              0x0000000020000000 0x0000000000002000 rw
*default*        0x0000000000000000 0xffffffffffffffff

Linker script and memory map


.text           0x0000000008000000      0x930
 *(.text* .rodata*)
 .text.reset    0x0000000008000000        0xc main.o
                0x0000000008000000                reset
 .text.crc      0x000000000800000c       0x15 libx.a(crc.o)
                0x000000000800000c                crc
 *fill*         0x0000000008000021       0x1f 
 .rodata.sums   0x0000000008000040      0x100 libx.a(crc.o)
                0x0000000008000040                sums
 .text.fmt      0x0000000008000140        0x5 libx.a(fmt.o)
                0x0000000008000140                fmt
 .text.dtoa     0x0000000008000145       0x15 libx.a(dtoa.o)
                0x0000000008000145                dtoa
 *fill*         0x000000000800015a        0x6 
 .rodata.tens   0x0000000008000160      0x7d0 libx.a(dtoa.o)
                0x0000000008000160                tens

.iplt           0x0000000008000930        0x0
 .iplt          0x0000000008000930        0x0 main.o

.got            0x0000000008000930        0x0
 .got           0x0000000008000930        0x0 main.o

.got.plt        0x0000000008000930        0x0
 .got.plt       0x0000000008000930        0x0 main.o

.igot.plt       0x0000000008000930        0x0
 .igot.plt      0x0000000008000930        0x0 main.o

.rela.dyn       0x0000000008000930        0x0
 .rela.got      0x0000000008000930        0x0 main.o
 .rela.iplt     0x0000000008000930        0x0 main.o

.bss            0x0000000020000000        0x8
 *(.bss*)
 .bss.c         0x0000000020000000        0x4 libx.a(crc.o)
                0x0000000020000000                c
 .bss.d         0x0000000020000004        0x4 libx.a(dtoa.o)
                0x0000000020000004                d

/DISCARD/
 *(.note* .eh_frame*)
LOAD main.o
LOAD libx.a
OUTPUT(a.out elf64-x86-64)

.comment        0x0000000000000000       0x27
 .comment       0x0000000000000000       0x27 main.o
                                         0x28 (size before relaxing)
 .comment       0x0000000000000027       0x28 libx.a(crc.o)
 .comment       0x0000000000000027       0x28 libx.a(fmt.o)
 .comment       0x0000000000000027       0x28 libx.a(dtoa.o)

Cross Reference Table

Symbol                                            File
_GLOBAL_OFFSET_TABLE_                             main.o
c                                                 libx.a(crc.o)
crc                                               libx.a(crc.o)
                                                  main.o
d                                                 libx.a(dtoa.o)
dtoa                                              libx.a(dtoa.o)
                                                  libx.a(fmt.o)
fmt                                               libx.a(fmt.o)
                                                  main.o
reset                                             main.o
sums                                              libx.a(crc.o)
tens                                              libx.a(dtoa.o)
