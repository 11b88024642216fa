Working memory: RAM
----
Memory region         Used Size  Region Size  %age Used
           FLASH:         338 B        340 B     99.41%
             RAM:         190 B        200 B     95.00%
----

a.out:     file format elf64-x86-64

Sections:
Idx Name          Size      VMA               LMA               File off  Algn  Flags
  0 .text         0000012d  0000000008000000  0000000008000000  00001000  2**2  CONTENTS, ALLOC, LOAD, READONLY, CODE
  1 .debug_info   000001f4  000000000800012d  000000000800012d  00002025  2**0  CONTENTS, READONLY, DEBUGGING, OCTETS
  2 .data         00000025  0000000020000000  000000000800012d  00002000  2**2  CONTENTS, ALLOC, LOAD, DATA
  3 .bss          00000096  0000000020000028  0000000008000152  00002028  2**3  ALLOC
  4 .comment      00000027  00000000200000be  00000000200000be  00002219  2**0  CONTENTS, READONLY
----

Memory Configuration

Name             Origin             Length             Attributes
FLASH            0x0000000008000000 0x0000000000000154 xr
RAM              0x0000000020000000 0x00000000000000c8 xrw
*default*        0x0000000000000000 0xffffffffffffffff

Linker script and memory map


.text           0x0000000008000000      0x12d
 *(.text)
 .text          0x0000000008000000      0x12d main.o

.debug_info     0x000000000800012d      0x1f4
 *(.debug_info)
 .debug_info    0x000000000800012d      0x1f4 main.o

.data           0x0000000020000000       0x25 load address 0x000000000800012d
 *(.data)
 .data          0x0000000020000000       0x25 main.o

.bss            0x0000000020000028       0x96 load address 0x0000000008000152
 *(.bss)
 .bss           0x0000000020000028       0x96 main.o

.comment        0x00000000200000be       0x27 load address 0x0000000008000152
 *(.comment)
 .comment       0x00000000200000be       0x27 main.o

/DISCARD/
 *(*)
LOAD main.o
OUTPUT(a.out elf64-x86-64)
