# Reviews

## 2027-01-08, at 470c17c

I drove the built page in Chromium, and compared it with real links by GNU ld 2.40 for x86-64. Five bugs turned up,
all with ld's maps. None is in ticking or in the proved rules.

These were right:

- 200 random maps in the simple layout, with overlaps, circles and marks, against a byte-by-byte model: each region's
  sum, each ranked call, and 360 totals.
- Ticks through an explanation, an earlier build, a refused file, opening a map again, and marks changed in a second
  tab. The pinned total with 300 calls at four window sizes, 3,000 calls, CRLF, and searching with and without commas.
- A 4 MB static C++ link and an `OVERLAY`, whose overflows were ld's to the byte. A map with 24,000 output sections
  was right too, and took 5 s to open.

### Bugs, worst first

In 2 to 5, the files are compiled with `gcc -Os -ffreestanding -fno-pic -ffunction-sections -fdata-sections`, and linked
with `--gc-sections --cref`. The script has `ENTRY(reset)`, 8K of RAM, and the usual `.text`, `.data` and `.bss`. It
keeps `.vectors`, and discards `.note*` and `.eh_frame*`.

**1. "Every region fits", though ld says that RAM overflowed.** The script ends as ARM's CMSIS startup scripts long
have. RAM is 8K, and startup.o has 2,048 bytes of variables, 4,096 of `.heap` and 4,096 of `.stack`.

    .heap (COPY) : { *(.heap*) __HeapLimit = .; } >RAM
    .stack_dummy (COPY) : { *(.stack*) } >RAM
    __StackTop = ORIGIN(RAM) + LENGTH(RAM);
    __StackLimit = __StackTop - SIZEOF(.stack_dummy);
    ASSERT(__StackLimit >= __HeapLimit, "region RAM overflowed with stack")

- Right: RAM is 2,048 bytes short, or at least isn't said outright to fit. The link fails with that message, and the
  map lists the `ASSERT` with the value 0. README.md's list of the ways to be wrong without saying so doesn't have this.
- Seen: a green "Every region fits", with "6,144 used + 0 padding + 2,048 free", and an overlap of 4,096 bytes.
- With 2,048 bytes each of heap and stack, the link succeeds and leaves 2,048 free. The page says 4,096 are free, and
  warns of an overlap between a heap and a stack that are at opposite ends of the free space.

**2. A saving "covers" an overflow with bytes that a remaining piece shares.** main.o's `reset` calls `can` and `lin`,
which are in libx.a's can.o and lin.o.

    /* can.c */ char frames[6000]; void can(void) { frames[1]++; }
    /* lin.c */ char frames[6000], q[3000]; void lin(void) { frames[2]++; q[1]++; }

- Right: with `-fcommon`, the default before GCC 10, dropping `can` frees none of `frames`. The cross reference table
  lists both pieces under it. RAM overflows by 824 bytes, and by 816 in a second link without the call.
- Seen: "free 7 bytes of flash and 6,000 bytes of working memory. That covers RAM's overflow of 824 bytes.", with no
  "at most" and no warning.
- It's the same, with no special flag, if both functions use one string of 600 characters, which ld merges. The map
  lists a `.str1.1` section of 0x259 bytes for each. With 512 bytes of flash, the page says that `can` frees 613 and
  covers the overflow of 125. A second link still overflows by 106.

**3. A weak default handler is blamed for a library piece, and the call that pulled it in seems to cost nothing.** FLASH
is 1K, and log.o and uart.o are in libx.a.

    /* startup.c */ int main(void); void reset(void) { main(); }
                    __attribute__((weak)) void uart_irq(void) { for (;;); }
                    __attribute__((section(".vectors"))) void (*const vec[])(void) = { reset, uart_irq };
    /* main.c */    void log_init(void); int main(void) { log_init(); return 0; }
    /* log.c */     void uart_init(void); void log_init(void) { uart_init(); }
    /* uart.c */    const char tab[2000] = {1}; volatile int v;
                    void uart_init(void) { v = tab[v]; } void uart_irq(void) { v = tab[v + 1]; }

- Right: SPEC.md asks for "the application code that pulled it in", which is main.o, through log.o. The map says so:
  `libx.a(uart.o)  libx.a(log.o) (uart_init)`. Without `log_init`, the firmware falls from 2,096 bytes to 26, and fits.
- Seen: uart.o is "Pulled in by" startup.o, whose chain is "needs uart_irq", and "nothing would be freed". `log_init` is
  ranked at 5 bytes. So the one call that would end the overflow of 1,072 bytes looks useless.

**4. Two members of an archive with one name are taken for one piece, which makes up a chain.** `ar qcs libx.a
can/init.o lin/init.o dtoa.o diag.o` keeps both, as a build with the same file name in two folders does. main.o calls
`lin_init` and `diag`. `diag` calls `can_init`, which calls `dtoa`, of 2,021 bytes. FLASH is 1K.

- Right: dtoa.o is there because of `diag`, and a second link without that call has 16 bytes. The map includes
  `libx.a(init.o)` twice, once for each symbol, so the page could at least say that it can't tell them apart.
- Seen: dtoa.o's chain is "main.o needs lin_init, init.o needs dtoa", which no code does. `diag` is ranked at 5 bytes,
  and `lin_init` at 0, since "a library needs it too". There's no warning or finding.

**5. A member with brackets in its name is misnamed.** libx.a has the member `can (1).o`.

- Right: "can (1).o", in "libx.a".
- Seen: Pieces and the explanation call it "1).o", in the library "libx.a(can". Its figures are right.

### Gaps for the owner to decide

I tried each of these, and each misleads with no warning. README.md names the first seven.

| Case | The page | ld |
|-|-|-|
| `.vectors` fills FLASH exactly, `.text` follows, and CAL begins there | "Every region fits" | overflows by 200 |
| A section that's aligned to 128 lands on the next region's start | "Every region fits" | overflows by 100 |
| A last `.shared_data (NOLOAD)` holds `.data.shared` | overflows by 260 | fits |
| `-u t` asks for a table in can.o, but the map names only main.o's call | "That covers" 108 | still 76 over |
| The call's bytes come before `. = 0x400;` in the same section | "That covers" 80 | still 80 over |
| A discarded C++ function calls `can`, and so does the library's `lin` | blames the discarded call, and ranks `lin` at 5 bytes | only `lin` keeps can.o's 321 |
| Code is copied into `FLASH_DRV_RAM (rwx)` | its 80 bytes count twice as flash | they're in flash and in RAM |
| can.o and lin.o each define one weak table, which the map credits to can.o alone | "That covers" 576 | still 544 over |
| The file is cut short in its cross reference table | "That covers" 108 | the whole file shows that nothing is freed |
