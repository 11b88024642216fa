// Every map that the tests open, and what's special about it. The files are in test_maps/.

// ---- In the simple layout

// A map that's small enough to work out by hand. Each byte of ROM is a thousandth of its strip.
pub const small_map = """
  REGIONS
  ROM 0 1000 flash
  RAM 0x1000 200 ram
  SECTIONS
  .text 0 ROM
    0 290 main.o
    290 10 *fill*
    300 100 libc.a(puts.o)
    400 50 libc.a(write.o)
  .table 430 ROM
    430 70 tables.o
  .data 0x1000 RAM from 600 ROM
    0x1000 40 libc.a(write.o)
  .bss 0x1028 RAM
    0x1028 60 main.o
  SYMBOLS
  0 290 main.o main
  300 100 libc.a(puts.o) puts
  300 100 libc.a(puts.o) _puts_r
  0x1000 40 libc.a(write.o) files
  REFERENCES
  main.o main -> libc.a(puts.o) puts
  libc.a(puts.o) puts -> libc.a(write.o) write
  """

// README.md shows this one.
pub const simple_layout: Str = embed "test_maps/simple-layout.map"

// FLASH overflows by 210 bytes, and RAM by 50. main.o calls crc, sqrt and rand.
pub const several: Str = embed "test_maps/several.map"

// Two archives have one file name, and a member of one name. No piece is outside an archive.
pub const twins: Str = embed "test_maps/twins.map"

// ---- README.md's example

// Its commands wrote this, with GCC 12.2 and GNU ld 2.40. ld said that FLASH overflowed by 1,328
// bytes.
pub const first_link: Str = embed "test_maps/first-link.map"

// ---- Where GNU ld put the sections

// GNU ld 2.40 said "region `FLASH' overflowed by 38 bytes". Its --print-memory-usage gave 118 bytes
// of FLASH and 432 of RAM.
pub const overflowing: Str = embed "test_maps/overflowing.map"

// scripts/relink.py writes these two folders. Each file has what ld and objdump said of a link, and
// then its map. The page reads the first folder's rightly, and can only guess at the second's.
pub const clear_links = embed "test_maps/links/"
const unclear_links = embed "test_maps/unclear/"

pub fn unclear_map(link: Str) -> Text {
  (_, bytes) =
    unclear_links.first_where(it => it.0 == "{link}.txt") else panic("relink.py saved it")
  bytes.utf8_lossy().cut_last_text("----\n").1 else panic("the map comes last")
}

// It ends with a NOLOAD buffer in a region of its own, `AT> FLASH`. ld had 48 bytes to spare.
pub const ethernet: Str = embed "test_maps/ethernet.map"

// A vector table and a configuration field each have a region of just their size. It links cleanly.
pub const config: Str = embed "test_maps/config.map"

// .tuning comes last, and has a load address. In `two_guesses`, so does .stack_limits after it.
pub const one_byte: Str = embed "test_maps/one-byte.map"
pub const two_guesses: Str = embed "test_maps/two-guesses.map"

// Each ends as ARM's CMSIS scripts do, with a heap and a stack that are listed at one address. Its
// 8K of RAM has 2K of variables. The heap and the stack have 4K each in `stack_short`, and 2K each
// in `stack_fits`. In `stack_exact`, the heap has 2K and the stack 4K.
pub const stack_short: Str = embed "test_maps/stack-short.map"
pub const stack_fits: Str = embed "test_maps/stack-fits.map"
pub const stack_exact: Str = embed "test_maps/stack-exact.map"

// It ends that way too, with 3K each. RAM overflows, and main.o's call to can takes 3,000 bytes of
// it.
pub const stack_call: Str = embed "test_maps/stack-call.map"

// Each has `.data : AT(_etext)`. ld refused the first two, since .data2 or .version is stored there
// as well. In the third, the script only reserves that room.
pub const data_with_variables: Str = embed "test_maps/data-with-variables.map"
pub const data_with_constants: Str = embed "test_maps/data-with-constants.map"
pub const data_room_reserved: Str = embed "test_maps/data-room-reserved.map"

// Both link cleanly, with 416 bytes of FLASH, though the script puts .comment or .debug_* there.
pub const comment_in_flash: Str = embed "test_maps/comment-in-flash.map"
pub const debug_info_in_flash: Str = embed "test_maps/debug-info-in-flash.map"

// ---- Assertions

// Both fit. One of the first's three assertions failed, and the second has only ones that held.
pub const assert_fails: Str = embed "test_maps/assert-fails.map"
pub const assert_holds: Str = embed "test_maps/assert-holds.map"

// FLASH and RAM both overflow, and an assertion on each failed.
pub const two_assertions: Str = embed "test_maps/two-assertions.map"

// ---- Names of pieces

// main.o calls fmt.o, which needs hook.o, and crc.o. In the first, they're in the folders
// "Door (rev B)" and "lib (2) old". In the second, crc.o is in a thin archive.
pub const brackets_in_folders: Str = embed "test_maps/brackets-in-folders.map"
pub const thin_archive: Str = embed "test_maps/thin-archive.map"

// libx.a has the member "can (1).o".
pub const brackets_in_member: Str = embed "test_maps/brackets-in-member.map"

// ---- The application's own archives

// All but startup.o is in archives. These two are the application's own, and only libx.a's fmt.o
// needs the second.
pub const archived: Str = embed "test_maps/archived.map"
pub const app = "app/libapp.a"
pub const bsp = "bsp/libbsp.a"

// The build after `archived`, without its call to fmt, and so without bsp/libbsp.a.
pub const archived_next: Str = embed "test_maps/archived-next.map"

// `archived`, but the discarded debug.o calls fmt too.
pub const archived_debug: Str = embed "test_maps/archived-debug.map"

// `archived`, but --whole-archive included both of the application's archives, and with them isr.o,
// which needs scale.o.
pub const archived_whole: Str = embed "test_maps/archived-whole.map"

// ---- Discarded code

// GNU ld linked one firmware four ways, with --gc-sections. Nothing calls debug.o, and only debug.o
// needs big.o. `debug_kept` was told to keep debug.o's function, and `no_cref` is `with_debug`
// without --cref.
pub const with_debug: Str = embed "test_maps/with-debug.map"
pub const without_debug: Str = embed "test_maps/without-debug.map"
pub const debug_kept: Str = embed "test_maps/debug-kept.map"
pub const no_cref: Str = embed "test_maps/no-cref.map"

// A discarded function in crc.o calls dtoa_hex, a discarded function in dtoa.o. In `dead_first`,
// that call is what pulled dtoa.o in.
pub const dead_symbol: Str = embed "test_maps/dead-symbol.map"
pub const dead_first: Str = embed "test_maps/dead-first.map"

// ---- Pieces that are kept or read without a call

// Linked with `-u _printf_float`, which is in float.o. fmt.o has a weak reference to it.
pub const forced: Str = embed "test_maps/forced.map"

// Linked with --whole-archive. The script keeps hook.o, which nothing refers to, and it needs
// dtoa.o.
pub const whole_archive: Str = embed "test_maps/whole-archive.map"

// In each of these, log.o calls fmt.o, which needs dtoa.o. They were linked again without that
// call. Both pieces stayed in `whole_kept`, which has fmt.o by --whole-archive and
// no --gc-sections, and in `constructor`, where the discarded debug.o calls fmt.o too, and the
// script keeps fmt.o's constructor. Both went in `inner_dead`, where only fmt.o refers to the
// discarded hex.o, which refers to dtoa.o.
pub const whole_kept: Str = embed "test_maps/whole-kept.map"
pub const constructor: Str = embed "test_maps/constructor.map"
pub const inner_dead: Str = embed "test_maps/inner-dead.map"

// ---- Spare copies

// startup.o has a weak uart_irq, and uart.o has the real one. In `weak_handler`, main.o calls
// log.o, which needs uart.o. In `weak_whole`, only --whole-archive included it.
pub const weak_handler: Str = embed "test_maps/weak-handler.map"
pub const weak_whole: Str = embed "test_maps/weak-whole.map"

// main.o calls drv.o, whose handlers replace startup.o's weak ones. There are five in the first,
// and two in the second, where --whole-archive included drv.o.
pub const five_handlers: Str = embed "test_maps/five-handlers.map"
pub const handlers_whole: Str = embed "test_maps/handlers-whole.map"

// main.o calls two members. In `inline`, each has the C++ function clamp. In `weak_late`, b.o has a
// weak copy of a.o's hook, which the cross reference table leaves out.
pub const inline: Str = embed "test_maps/inline.map"
pub const weak_late: Str = embed "test_maps/weak-late.map"

// ---- Link-time optimization

// `with_debug`, with just the application built with -flto.
pub const lto_application: Str = embed "test_maps/lto-application.map"

// Just libx.a's fmt.o was built with it, and that needs dtoa.o.
pub const lto_member: Str = embed "test_maps/lto-member.map"

// Both main.o and libx.a's big.o were.
pub const lto_both: Str = embed "test_maps/lto-both.map"
