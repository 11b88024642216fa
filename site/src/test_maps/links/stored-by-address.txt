Working memory: RAM
----
Memory region         Used Size  Region Size  %age Used
           FLASH:         301 B         1 KB     29.39%
             RAM:         344 B         1 KB     33.59%
----

a.out:     file format elf64-x86-64

Sections:
Idx Name          Size      VMA               LMA               File off  Algn  Flags
  0 .text         0000012d  0000000008000000  0000000008000000  00001000  2**2  CONTENTS, ALLOC, LOAD, READONLY, CODE
  1 .data         00000025  0000000020000000  000000000800012d  00002000  2**2  CONTENTS, ALLOC, LOAD, DATA
  2 .bss          00000096  0000000020000028  0000000008000158  00002028  2**3  ALLOC
  3 .noinit       00000012  00000000200000c0  00000000080001f0  00002028  2**2  ALLOC
  4 .stack        00000086  00000000200000d2  0000000008000202  00002028  2**0  ALLOC
----

Memory Configuration

Name             Origin             Length             Attributes
FLASH            0x0000000008000000 0x0000000000000400 xr
RAM              0x0000000020000000 0x0000000000000400 xrw
*default*        0x0000000000000000 0xffffffffffffffff

Linker script and memory map


.text           0x0000000008000000      0x12d
 *(.text)
 .text          0x0000000008000000      0x12d main.o
                0x000000000800012d                _etext = .

.data           0x0000000020000000       0x25 load address 0x000000000800012d
 *(.data)
 .data          0x0000000020000000       0x25 main.o

.bss            0x0000000020000028       0x96 load address 0x0000000008000158
 *(.bss)
 .bss           0x0000000020000028       0x96 main.o

.noinit         0x00000000200000c0       0x12 load address 0x00000000080001f0
 *(.noinit)
 .noinit        0x00000000200000c0       0x12 main.o

.stack          0x00000000200000d2       0x86 load address 0x0000000008000202
                0x00000000200000d8                . = ALIGN (0x8)
 *fill*         0x00000000200000d2        0x6 
                0x0000000020000158                . = (. + 0x80)
 *fill*         0x00000000200000d8       0x80 

/DISCARD/
 *(*)
LOAD main.o
OUTPUT(a.out elf64-x86-64)
