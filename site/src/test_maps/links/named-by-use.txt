Working memory: m_data
----
Memory region         Used Size  Region Size  %age Used
          m_text:          1 KB         1 KB    100.00%
          m_data:         190 B        512 B     37.11%
----

a.out:     file format elf64-x86-64

Sections:
Idx Name          Size      VMA               LMA               File off  Algn  Flags
  0 .text         0000012d  0000000000000400  0000000000000400  00000400  2**2  CONTENTS, ALLOC, LOAD, READONLY, CODE
  1 .data         00000025  000000001fff8000  000000000000052d  00001000  2**2  CONTENTS, ALLOC, LOAD, DATA
  2 .bss          00000096  000000001fff8028  0000000000000552  00001028  2**3  ALLOC
  3 .crc          00000004  00000000000007fc  00000000000007fc  000017fc  2**2  CONTENTS, ALLOC, LOAD, READONLY, DATA
----

Memory Configuration

Name             Origin             Length             Attributes
m_text           0x0000000000000400 0x0000000000000400 xr
m_data           0x000000001fff8000 0x0000000000000200 rw
*default*        0x0000000000000000 0xffffffffffffffff

Linker script and memory map


.text           0x0000000000000400      0x12d
 *(.text)
 .text          0x0000000000000400      0x12d main.o

.data           0x000000001fff8000       0x25 load address 0x000000000000052d
 *(.data)
 .data          0x000000001fff8000       0x25 main.o

.bss            0x000000001fff8028       0x96 load address 0x0000000000000552
 *(.bss)
 .bss           0x000000001fff8028       0x96 main.o

.crc            0x00000000000007fc        0x4
 *(.crc)
 .crc           0x00000000000007fc        0x4 main.o

/DISCARD/
 *(*)
LOAD main.o
OUTPUT(a.out elf64-x86-64)
