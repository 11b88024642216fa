Working memory: EXTRAM
----
ld: a.out section `.bss' will not fit in region `EXTRAM'
ld: region `EXTRAM' overflowed by 150 bytes
Memory region         Used Size  Region Size  %age Used
           FLASH:         301 B         1 KB     29.39%
          EXTRAM:         150 B         0 GB
----

a.out:     file format elf64-x86-64

Sections:
Idx Name          Size      VMA               LMA               File off  Algn  Flags
  0 .text         0000012d  0000000008000000  0000000008000000  00001000  2**2  CONTENTS, ALLOC, LOAD, READONLY, CODE
  1 .bss          00000096  0000000060000000  0000000060000000  00002000  2**3  ALLOC
----

Discarded input sections

 .data          0x0000000000000000        0x0 main.o

Memory Configuration

Name             Origin             Length             Attributes
FLASH            0x0000000008000000 0x0000000000000400 xr
EXTRAM           0x0000000060000000 0x0000000000000000 rw
*default*        0x0000000000000000 0xffffffffffffffff

Linker script and memory map


.text           0x0000000008000000      0x12d
 *(.text)
 .text          0x0000000008000000      0x12d main.o

.bss            0x0000000060000000       0x96
 *(.bss)
 .bss           0x0000000060000000       0x96 main.o

/DISCARD/
 *(*)
LOAD main.o
OUTPUT(a.out elf64-x86-64)
