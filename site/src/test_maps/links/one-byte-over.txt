Working memory: RAM
----
ld: a.out section `.data' will not fit in region `FLASH'
ld: a.out section `.stack' will not fit in region `RAM'
ld: region `FLASH' overflowed by 1 byte
ld: region `RAM' overflowed by 1 byte
Memory region         Used Size  Region Size  %age Used
           FLASH:         386 B        385 B    100.26%
             RAM:         320 B        319 B    100.31%
----

a.out:     file format elf64-x86-64

Sections:
Idx Name          Size      VMA               LMA               File off  Algn  Flags
  0 .text         0000012d  0000000008000000  0000000008000000  00001000  2**2  CONTENTS, ALLOC, LOAD, READONLY, CODE
  1 .rodata       0000002d  0000000008000130  0000000008000130  00001130  2**3  CONTENTS, ALLOC, LOAD, READONLY, DATA
  2 .data         00000025  0000000020000000  000000000800015d  00002000  2**2  CONTENTS, ALLOC, LOAD, DATA
  3 .bss          00000096  0000000020000028  0000000008000182  00002028  2**3  ALLOC
  4 .stack        00000082  00000000200000be  0000000008000182  000020be  2**0  ALLOC
----

Memory Configuration

Name             Origin             Length             Attributes
FLASH            0x0000000008000000 0x0000000000000181 xr
RAM              0x0000000020000000 0x000000000000013f xrw
*default*        0x0000000000000000 0xffffffffffffffff

Linker script and memory map


.text           0x0000000008000000      0x12d
 *(.text)
 .text          0x0000000008000000      0x12d main.o

.rodata         0x0000000008000130       0x2d
 *(.rodata)
 .rodata        0x0000000008000130       0x2d main.o

.data           0x0000000020000000       0x25 load address 0x000000000800015d
 *(.data)
 .data          0x0000000020000000       0x25 main.o

.bss            0x0000000020000028       0x96 load address 0x0000000008000182
 *(.bss)
 .bss           0x0000000020000028       0x96 main.o

.stack          0x00000000200000be       0x82 load address 0x0000000008000182
                0x00000000200000c0                . = ALIGN (0x8)
 *fill*         0x00000000200000be        0x2 
                0x0000000020000140                . = (. + 0x80)
 *fill*         0x00000000200000c0       0x80 

/DISCARD/
 *(*)
LOAD main.o
OUTPUT(a.out elf64-x86-64)
