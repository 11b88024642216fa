Working memory: ITCMRAM
----
Memory region         Used Size  Region Size  %age Used
           FLASH:         301 B         1 KB     29.39%
         ITCMRAM:          0 GB        256 B      0.00%
----

a.out:     file format elf64-x86-64

Sections:
Idx Name          Size      VMA               LMA               File off  Algn  Flags
  0 .text         0000012d  0000000008000000  0000000008000000  00001000  2**2  CONTENTS, ALLOC, LOAD, READONLY, CODE
  1 .comment      00000027  0000000000000000  0000000000000000  0000112d  2**0  CONTENTS, READONLY
  2 .debug_info   000001f4  0000000000000000  0000000000000000  00001154  2**0  CONTENTS, READONLY, DEBUGGING, OCTETS
----

Discarded input sections

 .data          0x0000000000000000        0x0 main.o
 .bss           0x0000000000000000        0x0 main.o

Memory Configuration

Name             Origin             Length             Attributes
FLASH            0x0000000008000000 0x0000000000000400 xr
ITCMRAM          0x0000000000000000 0x0000000000000100 xrw
*default*        0x0000000000000000 0xffffffffffffffff

Linker script and memory map


.text           0x0000000008000000      0x12d
 *(.text)
 .text          0x0000000008000000      0x12d main.o

.comment        0x0000000000000000       0x27
 *(.comment)
 .comment       0x0000000000000000       0x27 main.o

.debug_info     0x0000000000000000      0x1f4
 *(.debug_info)
 .debug_info    0x0000000000000000      0x1f4 main.o

/DISCARD/
 *(*)
LOAD main.o
OUTPUT(a.out elf64-x86-64)
