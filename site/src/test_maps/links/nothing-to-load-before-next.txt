Working memory: RAM
----
Memory region         Used Size  Region Size  %age Used
           FLASH:         386 B        482 B     80.08%
             CAL:         110 B        256 B     42.97%
             RAM:         288 B         1 KB     28.12%
----

a.out:     file format elf64-x86-64

Sections:
Idx Name          Size      VMA               LMA               File off  Algn  Flags
  0 .text         0000012d  0000000008000000  0000000008000000  00001000  2**2  CONTENTS, ALLOC, LOAD, READONLY, CODE
  1 .rodata       0000002d  0000000008000130  0000000008000130  00001130  2**3  CONTENTS, ALLOC, LOAD, READONLY, DATA
  2 .data         00000025  0000000020000000  000000000800015d  00002000  2**2  CONTENTS, ALLOC, LOAD, DATA
  3 .bss          00000096  0000000020000028  0000000008000182  00002028  2**3  ALLOC
  4 .buffers      00000060  00000000200000c0  0000000008000182  000020c0  2**5  ALLOC
  5 .cal          0000006e  00000000080001e4  00000000080001e4  000021e4  2**2  CONTENTS, ALLOC, LOAD, READONLY, DATA
----

Memory Configuration

Name             Origin             Length             Attributes
FLASH            0x0000000008000000 0x00000000000001e2 xr
CAL              0x00000000080001e4 0x0000000000000100 r
RAM              0x0000000020000000 0x0000000000000400 xrw
*default*        0x0000000000000000 0xffffffffffffffff

Linker script and memory map


.text           0x0000000008000000      0x12d
 *(.text)
 .text          0x0000000008000000      0x12d main.o

.rodata         0x0000000008000130       0x2d
 *(.rodata)
 .rodata        0x0000000008000130       0x2d main.o

.data           0x0000000020000000       0x25 load address 0x000000000800015d
 *(.data)
 .data          0x0000000020000000       0x25 main.o

.bss            0x0000000020000028       0x96 load address 0x0000000008000182
 *(.bss)
 .bss           0x0000000020000028       0x96 main.o

.buffers        0x00000000200000c0       0x60 load address 0x0000000008000182
 *(.buffers)
 .buffers       0x00000000200000c0       0x60 main.o

.cal            0x00000000080001e4       0x6e
 *(.cal)
 .cal           0x00000000080001e4       0x6e main.o

/DISCARD/
 *(*)
LOAD main.o
OUTPUT(a.out elf64-x86-64)
