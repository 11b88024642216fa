Working memory: RAM
----
Memory region         Used Size  Region Size  %age Used
           FLASH:         402 B         1 KB     39.26%
             RAM:         190 B         1 KB     18.55%
----

a.out:     file format elf64-x86-64

Sections:
Idx Name          Size      VMA               LMA               File off  Algn  Flags
  0 .vectors      00000040  0000000000000000  0000000000000000  00001000  2**2  CONTENTS, ALLOC, LOAD, READONLY, DATA
  1 .text         0000012d  0000000000000040  0000000000000040  00001040  2**2  CONTENTS, ALLOC, LOAD, READONLY, CODE
  2 .data         00000025  0000000020000000  000000000000016d  00002000  2**2  CONTENTS, ALLOC, LOAD, DATA
  3 .bss          00000096  0000000020000028  0000000000000192  00002028  2**3  ALLOC
  4 .log_strings  0000004d  0000000000000000  0000000000000000  00002025  2**0  CONTENTS, READONLY
----

Memory Configuration

Name             Origin             Length             Attributes
FLASH            0x0000000000000000 0x0000000000000400 xrw
RAM              0x0000000020000000 0x0000000000000400 xrw
*default*        0x0000000000000000 0xffffffffffffffff

Linker script and memory map


.vectors        0x0000000000000000       0x40
 *(.vectors)
 .vectors       0x0000000000000000       0x40 main.o

.text           0x0000000000000040      0x12d
 *(.text)
 .text          0x0000000000000040      0x12d main.o

.data           0x0000000020000000       0x25 load address 0x000000000000016d
 *(.data)
 .data          0x0000000020000000       0x25 main.o

.bss            0x0000000020000028       0x96 load address 0x0000000000000192
 *(.bss)
 .bss           0x0000000020000028       0x96 main.o

.log_strings    0x0000000000000000       0x4d
 *(.log_strings)
 .log_strings   0x0000000000000000       0x4d main.o

/DISCARD/
 *(*)
LOAD main.o
OUTPUT(a.out elf64-x86-64)
