Archive member included to satisfy reference by file (symbol)

libfmt.a(format.o)            main.o (format_number)
libfmt.a(divide_with_a_long_name.o)
                              libfmt.a(format.o) (divide_by_ten)

Allocating common symbols
Common symbol       size              file

shared_counter      0x4               main.o
history             0x64              main.o

Discarded input sections

 .note.GNU-stack
                0x0000000000000000        0x0 main.o
 .eh_frame      0x0000000000000000       0x58 main.o
 .note.GNU-stack
                0x0000000000000000        0x0 libfmt.a(format.o)
 .eh_frame      0x0000000000000000       0x48 libfmt.a(format.o)
 .note.GNU-stack
                0x0000000000000000        0x0 libfmt.a(divide_with_a_long_name.o)
 .eh_frame      0x0000000000000000       0x30 libfmt.a(divide_with_a_long_name.o)

Memory Configuration

Name             Origin             Length             Attributes
FLASH            0x0000000008000000 0x0000000000000050 xr
RAM              0x0000000020000000 0x0000000000000400 xrw
*default*        0x0000000000000000 0xffffffffffffffff

Linker script and memory map


.text           0x0000000008000000       0x58
                0x0000000008000000        0x4 LONG 0x12345678
 *(.text*)
 .text          0x0000000008000004        0x0 main.o
 .text.label    0x0000000008000004        0x6 main.o
                0x0000000008000004                label
 .text._start   0x000000000800000a       0x25 main.o
                0x000000000800000a                _start
 .text          0x000000000800002f        0x0 libfmt.a(format.o)
 .text.unit_name
                0x000000000800002f        0x6 libfmt.a(format.o)
                0x000000000800002f                unit_name
 .text.format_number
                0x0000000008000035       0x11 libfmt.a(format.o)
                0x0000000008000035                format_number
 .text          0x0000000008000046        0x0 libfmt.a(divide_with_a_long_name.o)
 .text.divide_by_ten
                0x0000000008000046        0xb libfmt.a(divide_with_a_long_name.o)
                0x0000000008000046                divide_by_ten
                0x0000000008000046                div10
                0x0000000008000058                . = ALIGN (0x8)
 *fill*         0x0000000008000051        0x7 
                0x0000000008000058                _etext = .

.iplt           0x0000000008000058        0x0
 .iplt          0x0000000008000058        0x0 main.o

.rodata         0x0000000008000058        0x8
 *(.rodata*)
 .rodata.label.str1.1
                0x0000000008000058        0x5 main.o
 .rodata.unit_name.str1.1
                0x000000000800005d        0x5 libfmt.a(format.o)
                0x0000000008000064                . = ALIGN (0x4)
 *fill*         0x000000000800005d        0x3 

.rela.dyn       0x0000000008000060        0x0
 .rela.got      0x0000000008000060        0x0 main.o
 .rela.iplt     0x0000000008000060        0x0 main.o
 .rela.text._start
                0x0000000008000060        0x0 main.o

.empty
 *(.nothing)

.data           0x0000000020000000       0x16 load address 0x0000000008000060
                [!provide]                        PROVIDE (_sdata = .)
 *(.data*)
 .data          0x0000000020000000        0x0 main.o
 .data.speed_limit
                0x0000000020000000        0x4 main.o
                0x0000000020000000                speed_limit
 .data          0x0000000020000004        0x0 libfmt.a(format.o)
 *fill*         0x0000000020000004        0x4 
 .data.digits   0x0000000020000008        0xa libfmt.a(format.o)
                0x0000000020000008                digits
 .data          0x0000000020000012        0x0 libfmt.a(divide_with_a_long_name.o)
 *(.ramfunc)
 .ramfunc       0x0000000020000012        0x4 main.o
                0x0000000020000012                fast

.got            0x0000000020000018        0x0 load address 0x0000000008000076
 .got           0x0000000020000018        0x0 main.o

.got.plt        0x0000000020000018        0x0 load address 0x0000000008000076
 .got.plt       0x0000000020000018        0x0 main.o

.igot.plt       0x0000000020000018        0x0 load address 0x0000000008000076
 .igot.plt      0x0000000020000018        0x0 main.o

.bss            0x0000000020000020       0x84 load address 0x0000000008000076
 *(.bss*)
 .bss           0x0000000020000020        0x0 main.o
 .bss           0x0000000020000020        0x0 libfmt.a(format.o)
 .bss           0x0000000020000020        0x0 libfmt.a(divide_with_a_long_name.o)
 *(COMMON)
 COMMON         0x0000000020000020       0x84 main.o
                0x0000000020000020                shared_counter
                0x0000000020000040                history

.noinit         0x00000000200000a8        0x8 load address 0x0000000008000076
 *(.noinit)
 .noinit        0x00000000200000a8        0x8 main.o
                0x00000000200000a8                boot_flags

._user_heap_stack
                0x00000000200000b0      0x100 load address 0x0000000008000076
                0x00000000200000b0                . = ALIGN (0x8)
                0x00000000200001b0                . = (. + 0x100)
 *fill*         0x00000000200000b0      0x100 

/DISCARD/
 *(.eh_frame)
 *(.note*)
LOAD main.o
LOAD libfmt.a
OUTPUT(a.elf elf64-x86-64)

.comment        0x0000000000000000       0x27
 .comment       0x0000000000000000       0x27 main.o
                                         0x28 (size before relaxing)
 .comment       0x0000000000000027       0x28 libfmt.a(format.o)
 .comment       0x0000000000000027       0x28 libfmt.a(divide_with_a_long_name.o)

Cross Reference Table

Symbol                                            File
_GLOBAL_OFFSET_TABLE_                             main.o
_start                                            main.o
boot_flags                                        main.o
digits                                            libfmt.a(format.o)
div10                                             libfmt.a(divide_with_a_long_name.o)
divide_by_ten                                     libfmt.a(divide_with_a_long_name.o)
                                                  libfmt.a(format.o)
fast                                              main.o
format_number                                     libfmt.a(format.o)
                                                  main.o
history                                           main.o
label                                             main.o
shared_counter                                    main.o
speed_limit                                       main.o
unit_name                                         libfmt.a(format.o)
