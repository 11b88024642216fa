// What each of the application's library calls costs.
import ../rules/freeing { relief }
import ../rules/map { Memory }
import ../rules/pieces { names_for, short_name }
import ../rules/savings { Saving }
import ../rules/usage { Usage }
import ../selection
import ../session
import ../wording { bytes, hex, listed_briefly }

pub view CostlyCalls() {
  // The calls are ranked by the kind of memory that has run out.
  live memory = session.build.firmware.usages.first_where(it => it.overflow > 0)?.region.memory
    else Memory.flash
  live ranked = session.savings.sorted_by(saving => -saving.freed.of(@memory))
  live largest = max(1, @ranked.first()?.freed.of(@memory) else 0)

  <hgroup>
    <h2>"What library calls cost"</h2>
    <p>
      "The {@memory.label} that would be freed if the application stopped using each one. "
      "Click a call, or a piece on a strip, to see why it's here."
    </p>
  </hgroup>
  if @ranked.is_empty() {
    if session.build.firmware.map.references.any(link => link.is_library_call()) {
      <p>"Every library call that this map records was discarded."</p>
    } else {
      <p>"This map records no references from the application to a library."</p>
    }
  }
  <Caveat/>
  <div class="calls">
    for saving in @ranked {
      <button class="plain call" on.click={selection.choose_piece(saving.piece)}>
        <code>{symbols_used(saving)}</code>
        <b>{bytes(saving.freed.of(@memory))}</b>
        <span class="meter">
          <i style.width="{F64(saving.freed.of(@memory)) * 100.0 / F64(@largest)}%"></i>
        </span>
        <small>
          "From {users(saving)} · "
          if session.build.firmware.is_requested(saving.piece) {
            "the link command asks for it too"
          } else if saving.leaving.is_empty() {
            "a library needs it too"
          } else {
            {saving.leaving.size.with_noun("piece", "pieces")}
          }
        </small>
      </button>
    }
  </div>
}

// What would happen to `piece`, and to the firmware, without the call that its chain begins with.
pub view WithoutTheCall(saving: Saving, piece: Str) {
  <section class="without">
    <h3>"Without the application's call"</h3>
    <p>
      "If {users(saving)} stopped using " <code>{symbols_used(saving)}</code>
      if saving.leaving.is_empty() {
        ", nothing would be freed."
      } else {
        ", {saving.leaving.size.with_noun("piece", "pieces")} would go, and free "
        <b>"{bytes(saving.freed.flash)} of flash"</b>
        " and {bytes(saving.freed.ram)} of working memory."
      }
    </p>
    if not saving.leaving.has(piece) {
      <p>"{short_name(piece)} would stay, since other code needs it too."</p>
    }
    for usage in session.build.firmware.usages key usage.region.name {
      if usage.overflow > 0 and not saving.leaving.is_empty() {
        <Relief saving={saving} usage={usage}/>
      }
    }
    <Caveat/>
  </section>
}

view Caveat() {
  if session.build.firmware.map.has_only_first_references {
    <p class="warning caveat">
      "This map records only the first reference to each piece, so less may be freed. "
      "Link with --cref to record them all."
    </p>
  }
}

view Relief(saving: Saving, usage: Usage) {
  name = usage.region.name

  match relief(usage, saving.leaving) {
    :covers => <p class="success">"That covers {name}'s overflow of {bytes(usage.overflow)}."</p>
    :covers_if_moved(address) => <p class="warning">
      "That covers {name}'s overflow of {bytes(usage.overflow)} "
      "only if what's at {hex(address)} can move down."
    </p>
    :falls_short(count) => <p class="danger">"That's {bytes(count)} short of {name}'s overflow."</p>
  }
}

fn symbols_used(saving: Saving) -> Text { listed_briefly(saving.uses.map(link => link.symbol)) }

fn users(saving: Saving) -> Text {
  listed_briefly(names_for(saving.uses.map(link => link.from)))
}
