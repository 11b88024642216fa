Working memory: RAM
----
Memory region         Used Size  Region Size  %age Used
           FLASH:         350 B         1 KB     34.18%
             RAM:         206 B         1 KB     20.12%
----

a.out:     file format elf64-x86-64

Sections:
Idx Name          Size      VMA               LMA               File off  Algn  Flags
  0 .text         0000012d  0000000008000000  0000000008000000  00001000  2**2  CONTENTS, ALLOC, LOAD, READONLY, CODE
  1 .data         00000025  0000000020000000  000000000800012d  00002000  2**2  CONTENTS, ALLOC, LOAD, DATA
  2 .tdata        0000000c  0000000020000028  0000000008000152  00002028  2**2  CONTENTS, ALLOC, LOAD, DATA, THREAD_LOCAL
  3 .tbss         00000014  0000000020000034  000000000800015e  00002034  2**2  ALLOC, THREAD_LOCAL
  4 .bss          00000096  0000000020000038  000000000800015e  00002038  2**3  ALLOC
----

Memory Configuration

Name             Origin             Length             Attributes
FLASH            0x0000000008000000 0x0000000000000400 xr
RAM              0x0000000020000000 0x0000000000000400 xrw
*default*        0x0000000000000000 0xffffffffffffffff

Linker script and memory map


.text           0x0000000008000000      0x12d
 *(.text)
 .text          0x0000000008000000      0x12d main.o

.data           0x0000000020000000       0x25 load address 0x000000000800012d
 *(.data)
 .data          0x0000000020000000       0x25 main.o

.tdata          0x0000000020000028        0xc load address 0x0000000008000152
 *(.tdata)
 .tdata         0x0000000020000028        0xc main.o

.tbss           0x0000000020000034       0x14 load address 0x000000000800015e
 *(.tbss)
 .tbss          0x0000000020000034       0x14 main.o

.bss            0x0000000020000038       0x96 load address 0x000000000800015e
 *(.bss)
 .bss           0x0000000020000038       0x96 main.o

/DISCARD/
 *(*)
LOAD main.o
OUTPUT(a.out elf64-x86-64)
