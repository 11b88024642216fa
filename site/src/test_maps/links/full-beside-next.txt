Working memory: 
----
Memory region         Used Size  Region Size  %age Used
           FLASH:         304 B        304 B    100.00%
             CAL:         110 B        256 B     42.97%
----

a.out:     file format elf64-x86-64

Sections:
Idx Name          Size      VMA               LMA               File off  Algn  Flags
  0 .text         00000130  0000000008000000  0000000008000000  00001000  2**2  CONTENTS, ALLOC, LOAD, READONLY, CODE
  1 .cal          0000006e  0000000008000130  0000000008000130  00001130  2**2  CONTENTS, ALLOC, LOAD, READONLY, DATA
----

Discarded input sections

 .data          0x0000000000000000        0x0 main.o
 .bss           0x0000000000000000        0x0 main.o

Memory Configuration

Name             Origin             Length             Attributes
FLASH            0x0000000008000000 0x0000000000000130 xr
CAL              0x0000000008000130 0x0000000000000100 r
*default*        0x0000000000000000 0xffffffffffffffff

Linker script and memory map


.text           0x0000000008000000      0x130
 *(.text)
 .text          0x0000000008000000      0x12d main.o
                0x0000000008000130                . = ALIGN (0x4)
 *fill*         0x000000000800012d        0x3 

.cal            0x0000000008000130       0x6e
 *(.cal)
 .cal           0x0000000008000130       0x6e main.o

/DISCARD/
 *(*)
LOAD main.o
OUTPUT(a.out elf64-x86-64)
