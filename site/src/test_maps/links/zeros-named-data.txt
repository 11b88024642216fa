Working memory: RAM
----
Memory region         Used Size  Region Size  %age Used
           FLASH:         338 B         1 KB     33.01%
             RAM:         216 B         1 KB     21.09%
----

a.out:     file format elf64-x86-64

Sections:
Idx Name          Size      VMA               LMA               File off  Algn  Flags
  0 .text         0000012d  0000000008000000  0000000008000000  00001000  2**2  CONTENTS, ALLOC, LOAD, READONLY, CODE
  1 .data         00000025  0000000020000000  000000000800012d  00002000  2**2  CONTENTS, ALLOC, LOAD, DATA
  2 .zero_data    000000b0  0000000020000028  0000000008000152  00002028  2**3  ALLOC
----

Allocating common symbols
Common symbol       size              file

counter             0x18              main.o

Memory Configuration

Name             Origin             Length             Attributes
FLASH            0x0000000008000000 0x0000000000000400 xr
RAM              0x0000000020000000 0x0000000000000400 xrw
*default*        0x0000000000000000 0xffffffffffffffff

Linker script and memory map


.text           0x0000000008000000      0x12d
 *(.text)
 .text          0x0000000008000000      0x12d main.o

.data           0x0000000020000000       0x25 load address 0x000000000800012d
 *(.data)
 .data          0x0000000020000000       0x25 main.o

.zero_data      0x0000000020000028       0xb0 load address 0x0000000008000152
 *(.bss COMMON)
 .bss           0x0000000020000028       0x96 main.o
 *fill*         0x00000000200000be        0x2 
 COMMON         0x00000000200000c0       0x18 main.o
                0x00000000200000c0                counter

/DISCARD/
 *(*)
LOAD main.o
OUTPUT(a.out elf64-x86-64)
