Archive member included to satisfy reference by file (symbol)

libx.a(fmt.o)                 main.o (fmt)
libx.a(hook.o)                libx.a(fmt.o) (hook)
a_rather_long_folder_name/objects/crc.o
                              main.o (crc)

Discarded input sections

 .text          0x0000000000000000        0x0 main.o
 .data          0x0000000000000000        0x0 main.o
 .bss           0x0000000000000000        0x0 main.o
 .comment       0x0000000000000000       0x28 main.o
 .note.GNU-stack
                0x0000000000000000        0x0 main.o
 .eh_frame      0x0000000000000000       0x38 main.o
 .text          0x0000000000000000        0x0 libx.a(fmt.o)
 .data          0x0000000000000000        0x0 libx.a(fmt.o)
 .bss           0x0000000000000000        0x0 libx.a(fmt.o)
 .comment       0x0000000000000000       0x28 libx.a(fmt.o)
 .note.GNU-stack
                0x0000000000000000        0x0 libx.a(fmt.o)
 .eh_frame      0x0000000000000000       0x30 libx.a(fmt.o)
 .text          0x0000000000000000        0x0 libx.a(hook.o)
 .data          0x0000000000000000        0x0 libx.a(hook.o)
 .bss           0x0000000000000000        0x0 libx.a(hook.o)
 .comment       0x0000000000000000       0x28 libx.a(hook.o)
 .note.GNU-stack
                0x0000000000000000        0x0 libx.a(hook.o)
 .eh_frame      0x0000000000000000       0x30 libx.a(hook.o)
 .text          0x0000000000000000        0x0 a_rather_long_folder_name/objects/crc.o
 .data          0x0000000000000000        0x0 a_rather_long_folder_name/objects/crc.o
 .bss           0x0000000000000000        0x0 a_rather_long_folder_name/objects/crc.o
 .text.hook     0x0000000000000000        0x3 a_rather_long_folder_name/objects/crc.o
 .comment       0x0000000000000000       0x28 a_rather_long_folder_name/objects/crc.o
 .note.GNU-stack
                0x0000000000000000        0x0 a_rather_long_folder_name/objects/crc.o
 .eh_frame      0x0000000000000000       0x48 a_rather_long_folder_name/objects/crc.o

Memory Configuration

Name             Origin             Length             Attributes
FLASH            0x0000000008000000 0x0000000000000400 xr
RAM              0x0000000020000000 0x0000000000000400 xrw
*default*        0x0000000000000000 0xffffffffffffffff

Linker script and memory map


.text           0x0000000008000000      0x234
 *(.text*)
 .text.startup.main
                0x0000000008000000       0x1b main.o
                0x0000000008000000                main
 .text.fmt      0x000000000800001b        0xa libx.a(fmt.o)
                0x000000000800001b                fmt
 .text.hook     0x0000000008000025        0xb libx.a(hook.o)
                0x0000000008000025                hook
 .text.crc      0x0000000008000030        0xb a_rather_long_folder_name/objects/crc.o
                0x0000000008000030                crc
 *(.rodata*)
 *fill*         0x000000000800003b        0x5 
 .rodata.t      0x0000000008000040      0x1f4 libx.a(hook.o)

.iplt           0x0000000008000234        0x0
 .iplt          0x0000000008000234        0x0 main.o

.rela.dyn       0x0000000008000238        0x0
 .rela.got      0x0000000008000238        0x0 main.o
 .rela.iplt     0x0000000008000238        0x0 main.o

.data
 *(.data*)

.got            0x0000000020000000        0x0 load address 0x0000000008000234
 .got           0x0000000020000000        0x0 main.o

.got.plt        0x0000000020000000        0x0 load address 0x0000000008000234
 .got.plt       0x0000000020000000        0x0 main.o

.igot.plt       0x0000000020000000        0x0 load address 0x0000000008000234
 .igot.plt      0x0000000020000000        0x0 main.o

.bss
 *(.bss*)
 *(COMMON)

/DISCARD/
 *(.note*)
 *(.eh_frame)
 *(.comment)
LOAD main.o
LOAD libx.a
LOAD libt.a
OUTPUT(a.out elf64-x86-64)

Cross Reference Table

Symbol                                            File
_GLOBAL_OFFSET_TABLE_                             main.o
crc                                               a_rather_long_folder_name/objects/crc.o
                                                  main.o
fmt                                               libx.a(fmt.o)
                                                  main.o
hook                                              libx.a(hook.o)
                                                  libx.a(fmt.o)
main                                              main.o
