Working memory: RAM
----
ld: a.out section `.text' will not fit in region `FLASH'
ld: section .cal LMA [0000000008000100,000000000800016d] overlaps section .text LMA [0000000008000000,000000000800012c]
ld: section .rodata LMA [0000000008000130,000000000800015c] overlaps section .cal LMA [0000000008000100,000000000800016d]
ld: region `FLASH' overflowed by 130 bytes
Memory region         Used Size  Region Size  %age Used
           FLASH:         386 B        256 B    150.78%
             CAL:         110 B        256 B     42.97%
             RAM:         190 B         1 KB     18.55%
----

a.out:     file format elf64-x86-64

Sections:
Idx Name          Size      VMA               LMA               File off  Algn  Flags
  0 .cal          0000006e  0000000008000100  0000000008000100  00002100  2**2  CONTENTS, ALLOC, LOAD, READONLY, DATA
  1 .text         0000012d  0000000008000000  0000000008000000  00001000  2**2  CONTENTS, ALLOC, LOAD, READONLY, CODE
  2 .rodata       0000002d  0000000008000130  0000000008000130  00003130  2**3  CONTENTS, ALLOC, LOAD, READONLY, DATA
  3 .data         00000025  0000000020000000  000000000800015d  00004000  2**2  CONTENTS, ALLOC, LOAD, DATA
  4 .bss          00000096  0000000020000028  0000000008000182  00004028  2**3  ALLOC
----

Memory Configuration

Name             Origin             Length             Attributes
FLASH            0x0000000008000000 0x0000000000000100 xr
CAL              0x0000000008000100 0x0000000000000100 r
RAM              0x0000000020000000 0x0000000000000400 xrw
*default*        0x0000000000000000 0xffffffffffffffff

Linker script and memory map


.cal            0x0000000008000100       0x6e
 *(.cal)
 .cal           0x0000000008000100       0x6e main.o

.text           0x0000000008000000      0x12d
 *(.text)
 .text          0x0000000008000000      0x12d main.o

.rodata         0x0000000008000130       0x2d
 *(.rodata)
 .rodata        0x0000000008000130       0x2d main.o

.data           0x0000000020000000       0x25 load address 0x000000000800015d
 *(.data)
 .data          0x0000000020000000       0x25 main.o

.bss            0x0000000020000028       0x96 load address 0x0000000008000182
 *(.bss)
 .bss           0x0000000020000028       0x96 main.o

/DISCARD/
 *(*)
LOAD main.o
OUTPUT(a.out elf64-x86-64)
