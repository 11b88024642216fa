REGIONS
FLASH  0x08000000  64K  flash
RAM    0x20000000   8K  ram

SECTIONS
.text  0x08000000  FLASH
  0x08000000  290  main.o                 # address, size, piece
  0x08000122    2  *fill*                 # padding
  0x08000124  100  libc.a(puts.o)
.data  0x20000000  RAM  from 0x08000188 FLASH
  0x20000000   40  main.o

SYMBOLS
0x08000124  100  libc.a(puts.o)  puts

REFERENCES
main.o main -> libc.a(puts.o) puts        # the caller, main, is optional
