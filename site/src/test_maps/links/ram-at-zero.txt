Working memory: RAM ITCMRAM
----
Memory region         Used Size  Region Size  %age Used
           FLASH:         421 B         1 KB     41.11%
             RAM:         190 B         1 KB     18.55%
         ITCMRAM:          83 B        256 B     32.42%
----

a.out:     file format elf64-x86-64

Sections:
Idx Name          Size      VMA               LMA               File off  Algn  Flags
  0 .text         0000012d  0000000008000000  0000000008000000  00001000  2**2  CONTENTS, ALLOC, LOAD, READONLY, CODE
  1 .fast         00000053  0000000000000000  000000000800012d  00002000  2**2  CONTENTS, ALLOC, LOAD, READONLY, CODE
  2 .data         00000025  0000000020000000  0000000008000180  00003000  2**2  CONTENTS, ALLOC, LOAD, DATA
  3 .bss          00000096  0000000020000028  00000000080001a5  00003028  2**3  ALLOC
  4 .comment      00000027  0000000000000000  0000000000000000  00003025  2**0  CONTENTS, READONLY
----

Memory Configuration

Name             Origin             Length             Attributes
FLASH            0x0000000008000000 0x0000000000000400 xr
RAM              0x0000000020000000 0x0000000000000400 xrw
ITCMRAM          0x0000000000000000 0x0000000000000100 xrw
*default*        0x0000000000000000 0xffffffffffffffff

Linker script and memory map


.text           0x0000000008000000      0x12d
 *(.text)
 .text          0x0000000008000000      0x12d main.o

.fast           0x0000000000000000       0x53 load address 0x000000000800012d
 *(.fast)
 .fast          0x0000000000000000       0x53 main.o

.data           0x0000000020000000       0x25 load address 0x0000000008000180
 *(.data)
 .data          0x0000000020000000       0x25 main.o

.bss            0x0000000020000028       0x96 load address 0x00000000080001a5
 *(.bss)
 .bss           0x0000000020000028       0x96 main.o

.comment        0x0000000000000000       0x27
 *(.comment)
 .comment       0x0000000000000000       0x27 main.o

/DISCARD/
 *(*)
LOAD main.o
OUTPUT(a.out elf64-x86-64)
