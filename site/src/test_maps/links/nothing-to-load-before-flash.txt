Working memory: RAM
----
Memory region         Used Size  Region Size  %age Used
           FLASH:         347 B         1 KB     33.89%
             RAM:         110 B         1 KB     10.74%
----

a.out:     file format elf64-x86-64

Sections:
Idx Name          Size      VMA               LMA               File off  Algn  Flags
  0 .text         0000012d  0000000008000000  0000000008000000  00001000  2**2  CONTENTS, ALLOC, LOAD, READONLY, CODE
  1 .data         00000025  0000000020000000  000000000800012d  00002000  2**2  CONTENTS, ALLOC, LOAD, DATA
  2 .shared_data  00000046  0000000020000028  0000000008000152  00003028  2**2  ALLOC
  3 .version      00000009  0000000008000152  0000000008000152  00002152  2**0  CONTENTS, ALLOC, LOAD, READONLY, DATA
----

Discarded input sections

 .bss           0x0000000000000000        0x0 main.o

Memory Configuration

Name             Origin             Length             Attributes
FLASH            0x0000000008000000 0x0000000000000400 xr
RAM              0x0000000020000000 0x0000000000000400 xrw
*default*        0x0000000000000000 0xffffffffffffffff

Linker script and memory map


.text           0x0000000008000000      0x12d
 *(.text)
 .text          0x0000000008000000      0x12d main.o

.data           0x0000000020000000       0x25 load address 0x000000000800012d
 *(.data)
 .data          0x0000000020000000       0x25 main.o

.shared_data    0x0000000020000028       0x46 load address 0x0000000008000152
 *(.tables)
 .tables        0x0000000020000028       0x46 main.o

.version        0x0000000008000152        0x9
 *(.version)
 .version       0x0000000008000152        0x9 main.o

/DISCARD/
 *(*)
LOAD main.o
OUTPUT(a.out elf64-x86-64)
