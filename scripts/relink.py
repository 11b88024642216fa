#!/usr/bin/env python3
"""Links each layout below with GNU ld for x86-64, and saves it for the tests.

A saved file has the regions that are really working memory, what ld said of the regions, what
objdump said of the sections, and then the map. Run this after adding or changing a layout.
"""
import os
import re
import subprocess
import tempfile
from pathlib import Path

FOLDER = Path(__file__).resolve().parent.parent / "site/src/test_maps"

CODE, CONSTANTS, VARIABLES = '"ax",@progbits', '"a",@progbits', '"aw",@progbits'
ZEROS, FOR_DEBUGGER = '"aw",@nobits', '"",@progbits'

# The input sections that a layout can name, with each one's kind, size and alignment.
INPUTS = {
    ".vectors": (CONSTANTS, 64, 4),
    ".text": (CODE, 301, 4),
    ".text.motor": (CODE, 52, 4),
    ".rodata": (CONSTANTS, 45, 8),
    ".data": (VARIABLES, 37, 4),
    ".bss": (ZEROS, 150, 8),
    ".tdata": ('"awT",@progbits', 12, 4),
    ".tbss": ('"awT",@nobits', 20, 4),
    ".tbss.errno": ('"awT",@nobits', 8, 4),
    ".noinit": (ZEROS, 18, 4),
    ".buffers": (VARIABLES, 96, 32),
    ".tables": (VARIABLES, 70, 4),
    ".fast": (CODE, 83, 4),
    ".cal": (CONSTANTS, 110, 4),
    ".crc": (CONSTANTS, 4, 4),
    ".version": (CONSTANTS, 9, 1),
    ".data.empty": (VARIABLES, 0, 1),
    ".comment": (FOR_DEBUGGER, 39, 1),
    ".debug_info": (FOR_DEBUGGER, 500, 1),
    ".log_strings": (FOR_DEBUGGER, 77, 1),
}


def region(name, origin, length, is_ram=False):
    return name.split()[0], is_ram, f"{name} : ORIGIN = {origin}, LENGTH = {length}"


def flash(length=1024):
    return region("FLASH (rx)", 0x0800_0000, length)


def ram(length=1024):
    return region("RAM (rwx)", 0x2000_0000, length, is_ram=True)


def section(name, where, options="", holding=None):
    return f"{name} {options} : {{ *({holding or name}) }} {where}"


COPIED = ">RAM AT>FLASH"
TEXT, RODATA = section(".text", ">FLASH"), section(".rodata", ">FLASH")
DATA, BSS = section(".data", COPIED), section(".bss", ">RAM")
NOINIT, BUFFERS = section(".noinit", ">RAM", "(NOLOAD)"), section(".buffers", ">RAM", "(NOLOAD)")
STACK = ".stack : { . = ALIGN(8); . += 128; } >RAM"
CAL = section(".cal", ">CAL")

LAYOUTS = {
    "exactly-full": ([flash(386), ram(320)], [TEXT, RODATA, DATA, BSS, STACK]),
    "one-byte-over": ([flash(385), ram(319)], [TEXT, RODATA, DATA, BSS, STACK]),
    "overflow-into-next": (
        [flash(256), region("CAL (r)", 0x0800_0100, 256), ram()],
        [TEXT, RODATA, DATA, BSS, CAL],
    ),
    "overflow-into-filled": (
        [flash(256), region("CAL (r)", 0x0800_0100, 256), ram()],
        [CAL, TEXT, RODATA, DATA, BSS],
    ),
    "full-beside-next": (
        [flash(304), region("CAL (r)", 0x0800_0130, 256)],
        [".text : { *(.text) . = ALIGN(4); } >FLASH", CAL],
    ),
    "ram-overflow-into-next": (
        [flash(), ram(128), region("SRAM2 (rw)", 0x2000_0080, 512, is_ram=True)],
        [TEXT, DATA, section(".tables", ">SRAM2 AT>FLASH"), BSS, STACK],
    ),
    "flash-at-zero": (
        [region("FLASH (rwx)", 0, 1024), ram()],
        [section(".vectors", ">FLASH"), TEXT, DATA, BSS, section(".log_strings", "", "0 (INFO)")],
    ),
    "ram-at-zero": (
        [flash(), ram(), region("ITCMRAM (rwx)", 0, 256, is_ram=True)],
        [TEXT, section(".fast", ">ITCMRAM AT>FLASH"), DATA, BSS, section(".comment", "", "0")],
    ),
    "empty-at-zero": (
        [flash(), region("ITCMRAM (rwx)", 0, 256, is_ram=True)],
        [TEXT, section(".comment", "", "0"), section(".debug_info", "", "0")],
    ),
    "nothing-to-load": (
        [flash(), ram()],
        [TEXT, DATA, section(".shared_data", ">RAM", "(NOLOAD)", ".tables"), BSS, NOINIT, BUFFERS],
    ),
    "thread-variables": (
        [flash(), ram()],
        [TEXT, DATA, section(".tdata", COPIED), section(".tbss", ">RAM"), BSS],
    ),
    "named-by-use": (
        [region("m_text (RX)", 0x400, 1024), region("m_data (RW)", 0x1FFF_8000, 512, is_ram=True)],
        [section(".text", ">m_text"), section(".data", ">m_data AT>m_text"),
         section(".bss", ">m_data"), section(".crc", ">m_text", "0x7fc")],
    ),
    "copied-after-zeros": ([flash(400), ram()], [TEXT, DATA, BSS, section(".fast", COPIED), STACK]),
    "copied-and-named-stack": (
        [flash(400), ram()],
        [TEXT, DATA, section(".can_stack", COPIED, holding=".tables"), BSS, STACK],
    ),
    "code-copied-last": (
        [flash(380), ram()],
        [TEXT, DATA, BSS, section(".motor", COPIED, holding=".text.motor")],
    ),
    "copied-last-to-next": (
        [flash(400), ram(256), region("SRAM2 (rw)", 0x2000_0100, 512, is_ram=True)],
        [TEXT, DATA, BSS, section(".tables", ">SRAM2 AT>FLASH")],
    ),
    "copied-before-aligned": (
        [flash(), ram()],
        [TEXT, DATA, BSS, section(".fast", COPIED), section(".crc", ">FLASH")],
    ),
    # The buffers would just fill FLASH, if they had anything to load.
    "nothing-to-load-before-next": (
        [flash(482), region("CAL (r)", 0x0800_01E4, 256), ram()],
        [TEXT, RODATA, DATA, BSS, BUFFERS, CAL],
    ),
    "misleading-names": (
        [region("PROGRAM (rwx)", 0x0800_0000, 1024), region("PARAMS (r)", 0x0800_8000, 256),
         region("PROGRAM_RAM (rwx)", 0x1000_0000, 256, is_ram=True)],
        [section(".text", ">PROGRAM"), section(".cal", ">PARAMS")],
    ),
    "no-attributes": (
        [region("APP", 0x0800_0000, 1024), region("DTCM", 0x2000_0000, 256, is_ram=True),
         region("CCM", 0x1000_0000, 256, is_ram=True)],
        [section(".text", ">APP"), ".reserved : { . += 16; } >APP",
         section(".data", ">DTCM AT>APP"), section(".bss", ">CCM")],
    ),
    "read-only-ram": (
        [flash(), region("ITCM (rx)", 0, 256, is_ram=True)],
        [TEXT, section(".fast", ">ITCM AT>FLASH")],
    ),
    "flash-at-two-addresses": (
        [flash(), region("CACHED_FLASH (rx)", 0x0020_0000, 1024)],
        [section(".text", ">CACHED_FLASH AT>FLASH")],
    ),
    "stored-by-address": (
        [flash(), ram()],
        [TEXT, "_etext = .;", ".data : AT(_etext) { *(.data) } >RAM", BSS, NOINIT, STACK],
    ),
    "nothing-to-load-before-flash": (
        [flash(), ram()],
        [TEXT, DATA, section(".shared_data", ">RAM", "(NOLOAD)", ".tables"),
         section(".version", ">FLASH")],
    ),
    "zeros-named-data": (
        [flash(), ram()],
        [TEXT, DATA, section(".zero_data", ">RAM", holding=".bss COMMON")],
    ),
    "empty-data-input": (
        [flash(), ram()],
        [TEXT, DATA, BSS, section(".buffers", ">RAM", "(NOLOAD)", ".data.empty .buffers")],
    ),
    "copied-after-data": ([flash(), ram()], [TEXT, BSS, DATA, section(".fast", COPIED)]),
    "copied-and-named-debug": (
        [flash(), region("ITCMRAM (rwx)", 0, 256, is_ram=True)],
        [TEXT, section(".debug_monitor", ">ITCMRAM AT>FLASH", holding=".fast")],
    ),
    "log-strings-first": (
        [region("FLASH (rx)", 0, 256), ram()],
        [section(".log_strings", "", "0 (INFO)"), TEXT, BSS],
    ),
    "tools-in-memory": (
        [flash(340), ram(200)],
        [TEXT, section(".debug_info", ">FLASH"), DATA, BSS, section(".comment", ">RAM")],
    ),
    # Only .comment's address shows whether the section before it took flash.
    "copied-before-comment": (
        [flash(), ram()],
        [TEXT, DATA, BSS, section(".fast", COPIED), section(".comment", ">FLASH")],
    ),
    "nothing-to-load-before-comment": (
        [flash(), ram()],
        [TEXT, DATA, section(".shared_data", ">RAM", "(NOLOAD)", ".tables"),
         section(".comment", ">FLASH")],
    ),
    "thread-zeros-renamed": (
        [flash(308), ram()],
        [TEXT, section(".crc", ">FLASH"), section("tbss", ">FLASH", holding=".tbss.errno"), BSS],
    ),
}

# Links whose maps can be read two ways, and where the likelier way is wrong.
UNCLEAR = {
    "last-copied": ([flash(400), ram()], [TEXT, DATA, BSS, section(".fast", COPIED)]),
    "last-not-copied": (
        [flash(400), ram()],
        [TEXT, DATA, BSS, section(".shared_data", ">RAM", "(NOLOAD)", ".tables")],
    ),
    "overflow-at-next": (
        [flash(304), region("CAL (r)", 0x0800_0130, 256), ram()],
        [TEXT, RODATA, DATA, BSS],
    ),
    "log-strings-in-empty": (
        [flash(), region("ITCMRAM (rwx)", 0, 64, is_ram=True)],
        [TEXT, section(".log_strings", "", "0 (INFO)")],
    ),
    "slot-inside-flash": (
        [flash(), region("SLOT_A (rx)", 0x0800_0000, 256)],
        [section(".text", ">SLOT_A"), section(".rodata", ">SLOT_A")],
    ),
    "region-of-no-size": (
        [flash(), region("EXTRAM (rw)", 0x6000_0000, 0, is_ram=True)],
        [TEXT, section(".bss", ">EXTRAM")],
    ),
}


def assembly(name):
    if name == "COMMON":
        return ".comm counter, 24, 4\n"
    kind, size, alignment = INPUTS[name]
    return f".section {name},{kind}\n.balign {alignment}\n.fill {size}\n"


def link(regions, sections, folder):
    def run(command):
        return subprocess.run(
            command.split(), cwd=folder, env={**os.environ, "LC_ALL": "C"}, text=True,
            stdout=subprocess.PIPE, stderr=subprocess.STDOUT, check=True,
        ).stdout

    memory, placed = "\n".join(line for _, _, line in regions), "\n".join(sections)
    (folder / "script.ld").write_text(
        f"MEMORY {{\n{memory}\n}}\nSECTIONS {{\n{placed}\n/DISCARD/ : {{ *(*) }}\n}}\n"
    )
    names = " ".join(re.findall(r"\*\((.+?)\)", placed)).split()
    (folder / "main.s").write_text("".join(map(assembly, names)))
    run("as main.s -o main.o")

    # With --noinhibit-exec, a link that overflows still leaves a file for objdump.
    report = run("ld -T script.ld main.o -Map=out.map --print-memory-usage --noinhibit-exec")
    rams = " ".join(name for name, is_ram, _ in regions if is_ram)
    parts = [f"Working memory: {rams}\n", report, run("objdump -hw a.out")]
    return "----\n".join(parts + [(folder / "out.map").read_text()])


for kind, layouts in [("links", LAYOUTS), ("unclear", UNCLEAR)]:
    for name, (regions, sections) in layouts.items():
        with tempfile.TemporaryDirectory() as folder:
            (FOLDER / kind / f"{name}.txt").write_text(link(regions, sections, Path(folder)))
