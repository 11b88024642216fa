Working memory: RAM
----
ld: a.out section `.fast' will not fit in region `FLASH'
ld: region `FLASH' overflowed by 21 bytes
ld: warning: a.out has a LOAD segment with RWX permissions
Memory region         Used Size  Region Size  %age Used
           FLASH:         421 B        400 B    105.25%
             RAM:         408 B         1 KB     39.84%
----

a.out:     file format elf64-x86-64

Sections:
Idx Name          Size      VMA               LMA               File off  Algn  Flags
  0 .text         0000012d  0000000008000000  0000000008000000  00001000  2**2  CONTENTS, ALLOC, LOAD, READONLY, CODE
  1 .data         00000025  0000000020000000  000000000800012d  00002000  2**2  CONTENTS, ALLOC, LOAD, DATA
  2 .bss          00000096  0000000020000028  0000000008000152  00002028  2**3  ALLOC
  3 .fast         00000053  00000000200000c0  0000000008000152  000020c0  2**2  CONTENTS, ALLOC, LOAD, READONLY, CODE
  4 .stack        00000085  0000000020000113  00000000080001a5  00002113  2**0  ALLOC
----

Memory Configuration

Name             Origin             Length             Attributes
FLASH            0x0000000008000000 0x0000000000000190 xr
RAM              0x0000000020000000 0x0000000000000400 xrw
*default*        0x0000000000000000 0xffffffffffffffff

Linker script and memory map


.text           0x0000000008000000      0x12d
 *(.text)
 .text          0x0000000008000000      0x12d main.o

.data           0x0000000020000000       0x25 load address 0x000000000800012d
 *(.data)
 .data          0x0000000020000000       0x25 main.o

.bss            0x0000000020000028       0x96 load address 0x0000000008000152
 *(.bss)
 .bss           0x0000000020000028       0x96 main.o

.fast           0x00000000200000c0       0x53 load address 0x0000000008000152
 *(.fast)
 .fast          0x00000000200000c0       0x53 main.o

.stack          0x0000000020000113       0x85 load address 0x00000000080001a5
                0x0000000020000118                . = ALIGN (0x8)
 *fill*         0x0000000020000113        0x5 
                0x0000000020000198                . = (. + 0x80)
 *fill*         0x0000000020000118       0x80 

/DISCARD/
 *(*)
LOAD main.o
OUTPUT(a.out elf64-x86-64)
