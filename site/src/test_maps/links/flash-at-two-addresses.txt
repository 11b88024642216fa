Working memory: 
----
Memory region         Used Size  Region Size  %age Used
           FLASH:         301 B         1 KB     29.39%
    CACHED_FLASH:         301 B         1 KB     29.39%
----

a.out:     file format elf64-x86-64

Sections:
Idx Name          Size      VMA               LMA               File off  Algn  Flags
  0 .text         0000012d  0000000000200000  0000000008000000  00001000  2**2  CONTENTS, ALLOC, LOAD, READONLY, CODE
----

Discarded input sections

 .data          0x0000000000000000        0x0 main.o
 .bss           0x0000000000000000        0x0 main.o

Memory Configuration

Name             Origin             Length             Attributes
FLASH            0x0000000008000000 0x0000000000000400 xr
CACHED_FLASH     0x0000000000200000 0x0000000000000400 xr
*default*        0x0000000000000000 0xffffffffffffffff

Linker script and memory map


.text           0x0000000000200000      0x12d load address 0x0000000008000000
 *(.text)
 .text          0x0000000000200000      0x12d main.o

/DISCARD/
 *(*)
LOAD main.o
OUTPUT(a.out elf64-x86-64)
