Working memory: ITCMRAM
----
Memory region         Used Size  Region Size  %age Used
           FLASH:         301 B         1 KB     29.39%
         ITCMRAM:          0 GB         64 B      0.00%
----

a.out:     file format elf64-x86-64

Sections:
Idx Name          Size      VMA               LMA               File off  Algn  Flags
  0 .text         0000012d  0000000008000000  0000000008000000  00001000  2**2  CONTENTS, ALLOC, LOAD, READONLY, CODE
  1 .log_strings  0000004d  0000000000000000  0000000000000000  0000112d  2**0  CONTENTS, READONLY
----

Discarded input sections

 .data          0x0000000000000000        0x0 main.o
 .bss           0x0000000000000000        0x0 main.o

Memory Configuration

Name             Origin             Length             Attributes
FLASH            0x0000000008000000 0x0000000000000400 xr
ITCMRAM          0x0000000000000000 0x0000000000000040 xrw
*default*        0x0000000000000000 0xffffffffffffffff

Linker script and memory map


.text           0x0000000008000000      0x12d
 *(.text)
 .text          0x0000000008000000      0x12d main.o

.log_strings    0x0000000000000000       0x4d
 *(.log_strings)
 .log_strings   0x0000000000000000       0x4d main.o

/DISCARD/
 *(*)
LOAD main.o
OUTPUT(a.out elf64-x86-64)
