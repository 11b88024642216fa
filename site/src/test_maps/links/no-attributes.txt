Working memory: DTCM CCM
----
ld: warning: a.out has a LOAD segment with RWX permissions
Memory region         Used Size  Region Size  %age Used
             APP:         354 B         1 KB     34.57%
            DTCM:          37 B        256 B     14.45%
             CCM:         150 B        256 B     58.59%
----

a.out:     file format elf64-x86-64

Sections:
Idx Name          Size      VMA               LMA               File off  Algn  Flags
  0 .text         0000012d  0000000008000000  0000000008000000  00001000  2**2  CONTENTS, ALLOC, LOAD, READONLY, CODE
  1 .reserved     00000010  000000000800012d  000000000800012d  0000112d  2**0  ALLOC
  2 .data         00000025  0000000020000000  000000000800013d  00002000  2**2  CONTENTS, ALLOC, LOAD, DATA
  3 .bss          00000096  0000000010000000  0000000010000000  00003000  2**3  ALLOC
----

Memory Configuration

Name             Origin             Length             Attributes
APP              0x0000000008000000 0x0000000000000400
DTCM             0x0000000020000000 0x0000000000000100
CCM              0x0000000010000000 0x0000000000000100
*default*        0x0000000000000000 0xffffffffffffffff

Linker script and memory map


.text           0x0000000008000000      0x12d
 *(.text)
 .text          0x0000000008000000      0x12d main.o

.reserved       0x000000000800012d       0x10
                0x000000000800013d                . = (. + 0x10)
 *fill*         0x000000000800012d       0x10 

.data           0x0000000020000000       0x25 load address 0x000000000800013d
 *(.data)
 .data          0x0000000020000000       0x25 main.o

.bss            0x0000000010000000       0x96
 *(.bss)
 .bss           0x0000000010000000       0x96 main.o

/DISCARD/
 *(*)
LOAD main.o
OUTPUT(a.out elf64-x86-64)
