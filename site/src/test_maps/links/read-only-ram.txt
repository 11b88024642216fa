Working memory: ITCM
----
Memory region         Used Size  Region Size  %age Used
           FLASH:         384 B         1 KB     37.50%
            ITCM:          83 B        256 B     32.42%
----

a.out:     file format elf64-x86-64

Sections:
Idx Name          Size      VMA               LMA               File off  Algn  Flags
  0 .text         0000012d  0000000008000000  0000000008000000  00001000  2**2  CONTENTS, ALLOC, LOAD, READONLY, CODE
  1 .fast         00000053  0000000000000000  000000000800012d  00002000  2**2  CONTENTS, ALLOC, LOAD, READONLY, CODE
----

Discarded input sections

 .data          0x0000000000000000        0x0 main.o
 .bss           0x0000000000000000        0x0 main.o

Memory Configuration

Name             Origin             Length             Attributes
FLASH            0x0000000008000000 0x0000000000000400 xr
ITCM             0x0000000000000000 0x0000000000000100 xr
*default*        0x0000000000000000 0xffffffffffffffff

Linker script and memory map


.text           0x0000000008000000      0x12d
 *(.text)
 .text          0x0000000008000000      0x12d main.o

.fast           0x0000000000000000       0x53 load address 0x000000000800012d
 *(.fast)
 .fast          0x0000000000000000       0x53 main.o

/DISCARD/
 *(*)
LOAD main.o
OUTPUT(a.out elf64-x86-64)
