Working memory: RAM
----
ld: a.out section `.can_stack' will not fit in region `FLASH'
ld: region `FLASH' overflowed by 8 bytes
Memory region         Used Size  Region Size  %age Used
           FLASH:         408 B        400 B    102.00%
             RAM:         392 B         1 KB     38.28%
----

a.out:     file format elf64-x86-64

Sections:
Idx Name          Size      VMA               LMA               File off  Algn  Flags
  0 .text         0000012d  0000000008000000  0000000008000000  00001000  2**2  CONTENTS, ALLOC, LOAD, READONLY, CODE
  1 .data         00000025  0000000020000000  000000000800012d  00002000  2**2  CONTENTS, ALLOC, LOAD, DATA
  2 .can_stack    00000046  0000000020000028  0000000008000152  00002028  2**2  CONTENTS, ALLOC, LOAD, DATA
  3 .bss          00000096  0000000020000070  0000000008000198  00002070  2**3  ALLOC
  4 .stack        00000082  0000000020000106  0000000008000198  00002106  2**0  ALLOC
----

Memory Configuration

Name             Origin             Length             Attributes
FLASH            0x0000000008000000 0x0000000000000190 xr
RAM              0x0000000020000000 0x0000000000000400 xrw
*default*        0x0000000000000000 0xffffffffffffffff

Linker script and memory map


.text           0x0000000008000000      0x12d
 *(.text)
 .text          0x0000000008000000      0x12d main.o

.data           0x0000000020000000       0x25 load address 0x000000000800012d
 *(.data)
 .data          0x0000000020000000       0x25 main.o

.can_stack      0x0000000020000028       0x46 load address 0x0000000008000152
 *(.tables)
 .tables        0x0000000020000028       0x46 main.o

.bss            0x0000000020000070       0x96 load address 0x0000000008000198
 *(.bss)
 .bss           0x0000000020000070       0x96 main.o

.stack          0x0000000020000106       0x82 load address 0x0000000008000198
                0x0000000020000108                . = ALIGN (0x8)
 *fill*         0x0000000020000106        0x2 
                0x0000000020000188                . = (. + 0x80)
 *fill*         0x0000000020000108       0x80 

/DISCARD/
 *(*)
LOAD main.o
OUTPUT(a.out elf64-x86-64)
