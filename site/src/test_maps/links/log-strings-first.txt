Working memory: RAM
----
ld: a.out section `.text' will not fit in region `FLASH'
ld: region `FLASH' overflowed by 45 bytes
Memory region         Used Size  Region Size  %age Used
           FLASH:         301 B        256 B    117.58%
             RAM:         150 B         1 KB     14.65%
----

a.out:     file format elf64-x86-64

Sections:
Idx Name          Size      VMA               LMA               File off  Algn  Flags
  0 .log_strings  0000004d  0000000000000000  0000000000000000  0000112d  2**0  CONTENTS, READONLY
  1 .text         0000012d  0000000000000000  0000000000000000  00001000  2**2  CONTENTS, ALLOC, LOAD, READONLY, CODE
  2 .bss          00000096  0000000020000000  0000000020000000  00002000  2**3  ALLOC
----

Discarded input sections

 .data          0x0000000000000000        0x0 main.o

Memory Configuration

Name             Origin             Length             Attributes
FLASH            0x0000000000000000 0x0000000000000100 xr
RAM              0x0000000020000000 0x0000000000000400 xrw
*default*        0x0000000000000000 0xffffffffffffffff

Linker script and memory map


.log_strings    0x0000000000000000       0x4d
 *(.log_strings)
 .log_strings   0x0000000000000000       0x4d main.o

.text           0x0000000000000000      0x12d
 *(.text)
 .text          0x0000000000000000      0x12d main.o

.bss            0x0000000020000000       0x96
 *(.bss)
 .bss           0x0000000020000000       0x96 main.o

/DISCARD/
 *(*)
LOAD main.o
OUTPUT(a.out elf64-x86-64)
