Working memory: RAM SRAM2
----
ld: a.out section `.bss' will not fit in region `RAM'
ld: section .tables VMA [0000000020000080,00000000200000c5] overlaps section .bss VMA [0000000020000028,00000000200000bd]
ld: section .stack VMA [00000000200000be,000000002000013f] overlaps section .tables VMA [0000000020000080,00000000200000c5]
ld: region `RAM' overflowed by 192 bytes
Memory region         Used Size  Region Size  %age Used
           FLASH:         408 B         1 KB     39.84%
             RAM:         320 B        128 B    250.00%
           SRAM2:          70 B        512 B     13.67%
----

a.out:     file format elf64-x86-64

Sections:
Idx Name          Size      VMA               LMA               File off  Algn  Flags
  0 .text         0000012d  0000000008000000  0000000008000000  00001000  2**2  CONTENTS, ALLOC, LOAD, READONLY, CODE
  1 .data         00000025  0000000020000000  000000000800012d  00002000  2**2  CONTENTS, ALLOC, LOAD, DATA
  2 .tables       00000046  0000000020000080  0000000008000152  00002080  2**2  CONTENTS, ALLOC, LOAD, DATA
  3 .bss          00000096  0000000020000028  0000000020000028  00003028  2**3  ALLOC
  4 .stack        00000082  00000000200000be  00000000200000be  00003028  2**0  ALLOC
----

Memory Configuration

Name             Origin             Length             Attributes
FLASH            0x0000000008000000 0x0000000000000400 xr
RAM              0x0000000020000000 0x0000000000000080 xrw
SRAM2            0x0000000020000080 0x0000000000000200 rw
*default*        0x0000000000000000 0xffffffffffffffff

Linker script and memory map


.text           0x0000000008000000      0x12d
 *(.text)
 .text          0x0000000008000000      0x12d main.o

.data           0x0000000020000000       0x25 load address 0x000000000800012d
 *(.data)
 .data          0x0000000020000000       0x25 main.o

.tables         0x0000000020000080       0x46 load address 0x0000000008000152
 *(.tables)
 .tables        0x0000000020000080       0x46 main.o

.bss            0x0000000020000028       0x96
 *(.bss)
 .bss           0x0000000020000028       0x96 main.o

.stack          0x00000000200000be       0x82
                0x00000000200000c0                . = ALIGN (0x8)
 *fill*         0x00000000200000be        0x2 
                0x0000000020000140                . = (. + 0x80)
 *fill*         0x00000000200000c0       0x80 

/DISCARD/
 *(*)
LOAD main.o
OUTPUT(a.out elf64-x86-64)
