Working memory: RAM SRAM2
----
ld: a.out section `.tables' will not fit in region `FLASH'
ld: region `FLASH' overflowed by 8 bytes
Memory region         Used Size  Region Size  %age Used
           FLASH:         408 B        400 B    102.00%
             RAM:         190 B        256 B     74.22%
           SRAM2:          70 B        512 B     13.67%
----

a.out:     file format elf64-x86-64

Sections:
Idx Name          Size      VMA               LMA               File off  Algn  Flags
  0 .text         0000012d  0000000008000000  0000000008000000  00001000  2**2  CONTENTS, ALLOC, LOAD, READONLY, CODE
  1 .data         00000025  0000000020000000  000000000800012d  00002000  2**2  CONTENTS, ALLOC, LOAD, DATA
  2 .bss          00000096  0000000020000028  0000000008000152  00002028  2**3  ALLOC
  3 .tables       00000046  0000000020000100  0000000008000152  00002100  2**2  CONTENTS, ALLOC, LOAD, DATA
----

Memory Configuration

Name             Origin             Length             Attributes
FLASH            0x0000000008000000 0x0000000000000190 xr
RAM              0x0000000020000000 0x0000000000000100 xrw
SRAM2            0x0000000020000100 0x0000000000000200 rw
*default*        0x0000000000000000 0xffffffffffffffff

Linker script and memory map


.text           0x0000000008000000      0x12d
 *(.text)
 .text          0x0000000008000000      0x12d main.o

.data           0x0000000020000000       0x25 load address 0x000000000800012d
 *(.data)
 .data          0x0000000020000000       0x25 main.o

.bss            0x0000000020000028       0x96 load address 0x0000000008000152
 *(.bss)
 .bss           0x0000000020000028       0x96 main.o

.tables         0x0000000020000100       0x46 load address 0x0000000008000152
 *(.tables)
 .tables        0x0000000020000100       0x46 main.o

/DISCARD/
 *(*)
LOAD main.o
OUTPUT(a.out elf64-x86-64)
