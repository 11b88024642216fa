Working memory: RAM
----
ld: warning: a.out has a LOAD segment with RWX permissions
Memory region         Used Size  Region Size  %age Used
           FLASH:         308 B        308 B    100.00%
             RAM:         150 B         1 KB     14.65%
----

a.out:     file format elf64-x86-64

Sections:
Idx Name          Size      VMA               LMA               File off  Algn  Flags
  0 .text         0000012d  0000000008000000  0000000008000000  00001000  2**2  CONTENTS, ALLOC, LOAD, READONLY, CODE
  1 .crc          00000004  0000000008000130  0000000008000130  00001130  2**2  CONTENTS, ALLOC, LOAD, READONLY, DATA
  2 tbss          00000008  0000000008000134  0000000008000134  00001134  2**2  ALLOC, THREAD_LOCAL
  3 .bss          00000096  0000000020000000  0000000020000000  00002000  2**3  ALLOC
----

Discarded input sections

 .data          0x0000000000000000        0x0 main.o

Memory Configuration

Name             Origin             Length             Attributes
FLASH            0x0000000008000000 0x0000000000000134 xr
RAM              0x0000000020000000 0x0000000000000400 xrw
*default*        0x0000000000000000 0xffffffffffffffff

Linker script and memory map


.text           0x0000000008000000      0x12d
 *(.text)
 .text          0x0000000008000000      0x12d main.o

.crc            0x0000000008000130        0x4
 *(.crc)
 .crc           0x0000000008000130        0x4 main.o

tbss            0x0000000008000134        0x8
 *(.tbss.errno)
 .tbss.errno    0x0000000008000134        0x8 main.o

.bss            0x0000000020000000       0x96
 *(.bss)
 .bss           0x0000000020000000       0x96 main.o

/DISCARD/
 *(*)
LOAD main.o
OUTPUT(a.out elf64-x86-64)
