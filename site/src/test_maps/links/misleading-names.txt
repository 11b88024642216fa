Working memory: PROGRAM_RAM
----
Memory region         Used Size  Region Size  %age Used
         PROGRAM:         301 B         1 KB     29.39%
          PARAMS:         110 B        256 B     42.97%
     PROGRAM_RAM:          0 GB        256 B      0.00%
----

a.out:     file format elf64-x86-64

Sections:
Idx Name          Size      VMA               LMA               File off  Algn  Flags
  0 .text         0000012d  0000000008000000  0000000008000000  00001000  2**2  CONTENTS, ALLOC, LOAD, READONLY, CODE
  1 .cal          0000006e  0000000008008000  0000000008008000  00002000  2**2  CONTENTS, ALLOC, LOAD, READONLY, DATA
----

Discarded input sections

 .data          0x0000000000000000        0x0 main.o
 .bss           0x0000000000000000        0x0 main.o

Memory Configuration

Name             Origin             Length             Attributes
PROGRAM          0x0000000008000000 0x0000000000000400 xrw
PARAMS           0x0000000008008000 0x0000000000000100 r
PROGRAM_RAM      0x0000000010000000 0x0000000000000100 xrw
*default*        0x0000000000000000 0xffffffffffffffff

Linker script and memory map


.text           0x0000000008000000      0x12d
 *(.text)
 .text          0x0000000008000000      0x12d main.o

.cal            0x0000000008008000       0x6e
 *(.cal)
 .cal           0x0000000008008000       0x6e main.o

/DISCARD/
 *(*)
LOAD main.o
OUTPUT(a.out elf64-x86-64)
