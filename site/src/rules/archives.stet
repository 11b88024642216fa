// What each archive takes.
import ./firmware { Firmware, Footprint, taken_by_all, used_in }
import ./map { Memory }
import ./pieces { archive_of }

// The pieces that are in no archive are totaled under none.
pub fn archive_totals(firmware: Firmware) -> Map<Text?, Footprint> {
  // There's a total for just the archives that have a listed member, and one for the other pieces.
  claim result.has(none)
  claim every path: Text {
    result.has(path) == any piece, _ in firmware.pieces { archive_of(piece) == path }
  }

  // Each has what its own pieces are charged, so they add up to the regions' used bytes.
  claim every archive, total in result {
    every memory: Memory {
      total.of(memory) == taken_in(archive, firmware.pieces.entry_list(), memory)
    }
  }

  claim every memory: Memory {
    result.values().sum(total => total.of(memory)) == used_in(firmware.usages, memory)
  }

  var totals = Map<Text?, Footprint>()
  totals[none] = Footprint {}
  for piece, footprint in firmware.pieces {
    invariant every archive: Text? {
      every memory: Memory {
        (totals.get(archive) else Footprint {}).of(memory)
          == taken_in(archive, firmware.pieces.entry_list(), memory)
            - taken_in(archive, _rest.entry_list(), memory)
      }
    }

    invariant every memory: Memory {
      totals.values().sum(total => total.of(memory))
        == taken_by_all(firmware.pieces, memory) - _rest.entry_list().sum(it => it.value.of(memory))
    }

    edit total = totals.get_or_insert(archive_of(piece), Footprint {})
    total.flash += footprint.flash
    total.ram += footprint.ram
  }

  totals
}

spec fn taken_in(archive: Text?, pieces: [MapEntry<Text, Footprint>], memory: Memory) -> Int {
  pieces.sum(it => if archive_of(it.key) == archive { it.value.of(memory) } else { 0 })
}
