Working memory: 
----
ld: a.out section `.text' will not fit in region `SLOT_A'
ld: region `SLOT_A' overflowed by 93 bytes
Memory region         Used Size  Region Size  %age Used
           FLASH:          0 GB         1 KB      0.00%
          SLOT_A:         349 B        256 B    136.33%
----

a.out:     file format elf64-x86-64

Sections:
Idx Name          Size      VMA               LMA               File off  Algn  Flags
  0 .text         0000012d  0000000008000000  0000000008000000  00001000  2**2  CONTENTS, ALLOC, LOAD, READONLY, CODE
  1 .rodata       0000002d  0000000008000130  0000000008000130  00001130  2**3  CONTENTS, ALLOC, LOAD, READONLY, DATA
----

Discarded input sections

 .data          0x0000000000000000        0x0 main.o
 .bss           0x0000000000000000        0x0 main.o

Memory Configuration

Name             Origin             Length             Attributes
FLASH            0x0000000008000000 0x0000000000000400 xr
SLOT_A           0x0000000008000000 0x0000000000000100 xr
*default*        0x0000000000000000 0xffffffffffffffff

Linker script and memory map


.text           0x0000000008000000      0x12d
 *(.text)
 .text          0x0000000008000000      0x12d main.o

.rodata         0x0000000008000130       0x2d
 *(.rodata)
 .rodata        0x0000000008000130       0x2d main.o

/DISCARD/
 *(*)
LOAD main.o
OUTPUT(a.out elf64-x86-64)
