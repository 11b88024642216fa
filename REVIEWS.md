# Reviews

Each review describes the page as it was at its commit. Of their bugs, these are still open: the first review's 2 and 4,
and the second's 5 and the `(INFO)` row of its 2. Of their gaps, only the second's `.image` row has been closed.

## 2027-01-08, at 470c17c

I drove the built page in Chromium, and compared it with real links by GNU ld 2.40 for x86-64. Five bugs turned up,
all with ld's maps. None is in ticking or in the proved rules.

These were right:

- 200 random maps in the simple layout, with overlaps, circles and marks, against a byte-by-byte model: each region's
  sum, each ranked call, and 360 totals.
- Ticks through an explanation, an earlier build, a refused file, opening a map again, and marks changed in a second
  tab. The pinned total with 300 calls at four window sizes, 3,000 calls, CRLF, and searching with and without commas.
- A 4 MB static C++ link and an `OVERLAY`, whose overflows were ld's to the byte. A map with 24,000 output sections
  was right too, and took 5 s to open.

### Bugs, worst first

In 2 to 5, the files are compiled with `gcc -Os -ffreestanding -fno-pic -ffunction-sections -fdata-sections`, and linked
with `--gc-sections --cref`. The script has `ENTRY(reset)`, 8K of RAM, and the usual `.text`, `.data` and `.bss`. It
keeps `.vectors`, and discards `.note*` and `.eh_frame*`.

**1. "Every region fits", though ld says that RAM overflowed.** The script ends as ARM's CMSIS startup scripts long
have. RAM is 8K, and startup.o has 2,048 bytes of variables, 4,096 of `.heap` and 4,096 of `.stack`.

    .heap (COPY) : { *(.heap*) __HeapLimit = .; } >RAM
    .stack_dummy (COPY) : { *(.stack*) } >RAM
    __StackTop = ORIGIN(RAM) + LENGTH(RAM);
    __StackLimit = __StackTop - SIZEOF(.stack_dummy);
    ASSERT(__StackLimit >= __HeapLimit, "region RAM overflowed with stack")

- Right: RAM is 2,048 bytes short, or at least isn't said outright to fit. The link fails with that message, and the
  map lists the `ASSERT` with the value 0. README.md's list of the ways to be wrong without saying so doesn't have this.
- Seen: a green "Every region fits", with "6,144 used + 0 padding + 2,048 free", and an overlap of 4,096 bytes.
- With 2,048 bytes each of heap and stack, the link succeeds and leaves 2,048 free. The page says 4,096 are free, and
  warns of an overlap between a heap and a stack that are at opposite ends of the free space.

**2. A saving "covers" an overflow with bytes that a remaining piece shares.** main.o's `reset` calls `can` and `lin`,
which are in libx.a's can.o and lin.o.

    /* can.c */ char frames[6000]; void can(void) { frames[1]++; }
    /* lin.c */ char frames[6000], q[3000]; void lin(void) { frames[2]++; q[1]++; }

- Right: with `-fcommon`, the default before GCC 10, dropping `can` frees none of `frames`. The cross reference table
  lists both pieces under it. RAM overflows by 824 bytes, and by 816 in a second link without the call.
- Seen: "free 7 bytes of flash and 6,000 bytes of working memory. That covers RAM's overflow of 824 bytes.", with no
  "at most" and no warning.
- It's the same, with no special flag, if both functions use one string of 600 characters, which ld merges. The map
  lists a `.str1.1` section of 0x259 bytes for each. With 512 bytes of flash, the page says that `can` frees 613 and
  covers the overflow of 125. A second link still overflows by 106.

**3. A weak default handler is blamed for a library piece, and the call that pulled it in seems to cost nothing.** FLASH
is 1K, and log.o and uart.o are in libx.a.

    /* startup.c */ int main(void); void reset(void) { main(); }
                    __attribute__((weak)) void uart_irq(void) { for (;;); }
                    __attribute__((section(".vectors"))) void (*const vec[])(void) = { reset, uart_irq };
    /* main.c */    void log_init(void); int main(void) { log_init(); return 0; }
    /* log.c */     void uart_init(void); void log_init(void) { uart_init(); }
    /* uart.c */    const char tab[2000] = {1}; volatile int v;
                    void uart_init(void) { v = tab[v]; } void uart_irq(void) { v = tab[v + 1]; }

- Right: SPEC.md asks for "the application code that pulled it in", which is main.o, through log.o. The map says so:
  `libx.a(uart.o)  libx.a(log.o) (uart_init)`. Without `log_init`, the firmware falls from 2,096 bytes to 26, and fits.
- Seen: uart.o is "Pulled in by" startup.o, whose chain is "needs uart_irq", and "nothing would be freed". `log_init` is
  ranked at 5 bytes. So the one call that would end the overflow of 1,072 bytes looks useless.

**4. Two members of an archive with one name are taken for one piece, which makes up a chain.** `ar qcs libx.a
can/init.o lin/init.o dtoa.o diag.o` keeps both, as a build with the same file name in two folders does. main.o calls
`lin_init` and `diag`. `diag` calls `can_init`, which calls `dtoa`, of 2,021 bytes. FLASH is 1K.

- Right: dtoa.o is there because of `diag`, and a second link without that call has 16 bytes. The map includes
  `libx.a(init.o)` twice, once for each symbol, so the page could at least say that it can't tell them apart.
- Seen: dtoa.o's chain is "main.o needs lin_init, init.o needs dtoa", which no code does. `diag` is ranked at 5 bytes,
  and `lin_init` at 0, since "a library needs it too". There's no warning or finding.

**5. A member with brackets in its name is misnamed.** libx.a has the member `can (1).o`.

- Right: "can (1).o", in "libx.a".
- Seen: Pieces and the explanation call it "1).o", in the library "libx.a(can". Its figures are right.

### Gaps for the owner to decide

I tried each of these, and each misleads with no warning. README.md names the first seven.

| Case | The page | ld |
|-|-|-|
| `.vectors` fills FLASH exactly, `.text` follows, and CAL begins there | "Every region fits" | overflows by 200 |
| A section that's aligned to 128 lands on the next region's start | "Every region fits" | overflows by 100 |
| A last `.shared_data (NOLOAD)` holds `.data.shared` | overflows by 260 | fits |
| `-u t` asks for a table in can.o, but the map names only main.o's call | "That covers" 108 | still 76 over |
| The call's bytes come before `. = 0x400;` in the same section | "That covers" 80 | still 80 over |
| A discarded C++ function calls `can`, and so does the library's `lin` | blames the discarded call, and ranks `lin` at 5 bytes | only `lin` keeps can.o's 321 |
| Code is copied into `FLASH_DRV_RAM (rwx)` | its 80 bytes count twice as flash | they're in flash and in RAM |
| can.o and lin.o each define one weak table, which the map credits to can.o alone | "That covers" 576 | still 544 over |
| The file is cut short in its cross reference table | "That covers" 108 | the whole file shows that nothing is freed |

## 2027-01-08, at 5358409

A second review of the same code, which looked where the first didn't: load addresses that are given by `AT(…)`, sections
that take no memory, aliases, optimized and C++ libraries, comparing builds, and the tabs. I opened about 50 real links
by GNU ld 2.40 in the built page, in Chromium. Five more bugs turned up, all with ld's maps.

These were right:

- 32-bit maps, `--wrap` in the application and in a library, thread-local variables, and log strings at address 0.
- Zooming by button and by double click, the strip's tip, an explanation on a phone, searching Symbols by address, and
  going from the last of 299 gaps in Findings to its bytes.
- Three links of 13 to 14 MB with 60,000 symbols, whose overflows were ld's to the byte. They opened in 2 to 6 s, and
  every tab worked.

### Bugs, worst first

The flags and the script are the first review's, with 1K of FLASH at 0x08000000 unless a case says otherwise. `.text`
ends with `. = ALIGN(4); _etext = .;`.

**1. "Every region fits", and no overlap is marked, when two sections are stored at one address.** FLASH is 256 bytes,
and a second section of variables has been added by copying the first one's line.

    /* main.c */ int v[100] = {1}; char z[1001]; __attribute__((section(".data2"))) int w[5] = {1};
                 void reset(void) { v[z[1]] += w[z[2]]; }

    .data  : AT(_etext) { *(.data .data.*) } >RAM
    .data2 : AT(_etext) { *(.data2) } >RAM

- Right: SPEC.md counts initialized variables against flash, and marks overlaps. The map gives both sections the load
  address 0x08000020, so they overlap by 20 bytes, and `.data` ends 176 bytes past FLASH. The link fails with "section
  .data2 LMA … overlaps section .data LMA".
- Seen: a green "Every region fits", "51 used + 1 padding + 204 free", and no overlap. No guess is listed for `.data`.
  Findings says "The map doesn't say where the initial values of .data are stored", though the line that it links to does.
- The overlap is missed too if `.data : AT(_etext)` is followed by `.version : { KEEP(*(.version)) } >FLASH`, which ld
  refuses in the same way. That one is listed as a guess, but with 1K of flash the headline is still green.

**2. A link that fits is said outright to overflow, by bytes that are never in memory.** main.c is
`int v[100] = {1}; char z[1001]; void reset(void) { v[z[1]]++; }`. Each of these ends the script, and each links cleanly.

| The script's last lines | Also | The page's headline |
|-|-|-|
| `.comment : { *(.comment) } >FLASH` | FLASH is 420 bytes | FLASH overflows by 35 bytes |
| `.debug_info : { *(.debug_info) } >FLASH`, and `.debug_str` likewise | `-g3` | FLASH overflows by 10,540 bytes |
| `.logstr 1 (INFO) : { KEEP(*(.logstr)) }` | FLASH is at 0, and main.o has 3,000 bytes in `.logstr` | FLASH overflows by 2,008 bytes |

- Right: every region fits. ld counts 416 bytes of FLASH in all three, and objdump shows that none of those sections is
  allocated. README.md says "What only a debugger reads isn't in memory", and gives a limit only for address 0.
- Seen: those headlines, with no "seems to" and no guess. main.o is charged for the bytes, and the last two also have an
  overlap that doesn't exist.

**3. A call that would end the overflow is ranked at 0 bytes, if two C++ members share an inline function.** main.o's
`reset` calls `can` and `lin`, which are in libx.a.

    /* both */    __attribute__((noinline)) inline int clamp(int i) { return i < 0 ? 0 : i; }
    /* can.cpp */ const char tab[2000] = {1}; int can(int i) { return tab[clamp(i)]; }
    /* lin.cpp */ int lin(int i) { return clamp(i) + 1; }

- Right: lin.o doesn't need can.o. It has its own `clamp`, which the map lists as discarded. Without the call to `can`,
  the firmware falls from 2,096 bytes to 40, and fits.
- Seen: `can(int)` is ranked last, at "0 bytes", since "a library needs it too". Its explanation says "nothing would be
  freed. can.o would stay, since other code needs it too." There's no warning. A shared template does the same.
- It's akin to the first review's bug 3, but needs no weak handler, only a header that two members include.

**4. With link-time optimization, a library's call is said to free nothing.** Both files are compiled and linked with
`gcc -flto`, and big.o is put in libx.a by `gcc-ar`.

    /* main.c */ void big(void); void reset(void) { big(); }
    /* big.c */  const char tab[2000] = {1}; volatile int v; void big(void) { v = tab[v]; }

- Right: without the call, the firmware falls from 2,032 bytes to 4, and fits. The map can't give that figure, so the
  page should say that it can't tell. README.md warns only that a listed call may have been optimized away.
- Seen: "1 piece would go, and free 0 bytes of flash and 0 bytes of working memory. That's 1,008 bytes short of FLASH's
  overflow." There's no warning or finding. The library's bytes are shown as the application's, in a temporary file.

**5. A saving "covers" an overflow, though the application still uses the piece through an alias.** The link has
`--defsym=irq=dflt`. main.c is as in 4, and big.c also has `void dflt(void) { v = tab[v + 1]; }`.

    /* vec.c */ void irq(void); __attribute__((section(".vectors"))) void (*const vec[])(void) = { irq };

- Right: big.o stays. The map lists `irq = dflt`, and vec.o as a user of `irq`. A second link without the call to `big`
  overflows by the same 1,040 bytes. Unlike with `-u`, which README.md excuses, the map does record this.
- Seen: "1 piece would go, and free 2,045 bytes of flash", and "That covers FLASH's overflow of 1,040 bytes.", with no
  "at most" and no warning.
- The page says the same with `PROVIDE(irq = dflt);` in the script. The second link then fails, as `dflt` is undefined.

### Gaps for the owner to decide

I tried each of these. They follow from rules that README.md gives, or look deliberate, but each could mislead.

| Case | The page | ld |
|-|-|-|
| A call's 200 bytes come before a buffer that's aligned to 512, in one section | "That covers" 88 | still 88 over |
| `.bss` grows into a `.stack` that's fixed at the top of RAM | a green "Every region fits", with an overlap of 393 | the link fails |
| The earlier build has `.fast` last, where it's guessed to take no flash, and the open one has it before `.data` | "400 bytes more flash", and the earlier build's guess is shown nowhere | 472 bytes in both |
| `.data : AT(_etext)`, with its room kept by `.image (NOLOAD) : { . += SIZEOF(.data); } >FLASH` | main.o's 400 bytes of flash are charged to "linker script" | they're main.o's first values |
| A stack is reserved by `. += 4096;` at the end of `.bss` | 4,096 bytes of padding | it's the stack |
| A static table follows a global of 4 bytes, without `-fdata-sections` | Symbols gives that global 2,032 bytes | it has 4 |
| 30,000 functions each have an output section, and two regions share their addresses | takes 41 s to open | |
