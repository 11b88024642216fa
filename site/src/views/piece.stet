// One piece: what it takes, why it's here and where it lies.
import ../rules/blocks { holdings }
import ../rules/map { Reference }
import ../rules/pieces { is_library, library_of, short_name }
import ../rules/savings { Saving }
import ../selection
import ../session
import ../wording { bytes, hex }
import ../zoom
import ./links { Discarded, Need, PieceLink }
import ./outcome { Caveat, Overflows, Warnings, WhatGoes, callers, symbols_used }

pub view PieceDetails(piece: Str) {
  live footprint = session.build.firmware.footprint(piece)
  live is_discarded = session.build.firmware.map.discarded.has(piece)
  live is_in_library = is_library(piece, session.build.firmware.own)

  <hgroup>
    <h2>
      if @is_discarded { <Discarded>{short_name(piece)}</Discarded> } else { {short_name(piece)} }
    </h2>
    <p>
      if @is_in_library { "Library piece " } else { "Application piece " } <code>{piece}</code>
    </p>
  </hgroup>
  <dl class="footprint">
    <div><dt>"Flash"</dt><dd>{bytes(@footprint.flash)}</dd></div>
    <div><dt>"Working memory"</dt><dd>{bytes(@footprint.ram)}</dd></div>
  </dl>
  if @is_discarded {
    <p>"The linker discarded {short_name(piece)}, so none of its bytes are in memory."</p>
    if selection.chain is some(chain) {
      <section><h3>"Why the linker read it"</h3><Chain links={chain}/></section>
    }
  } else if @is_in_library {
    <section>
      <h3>"Why it's here"</h3>
      if selection.chain is some(chain) {
        <Chain links={chain}/>
        if not session.build.firmware.kept.pulls.has(piece) { <UnknownKeeper piece={piece}/> }
      } else {
        <p class="no-chain">
          "No recorded reference leads here from the application. "
          "The linker may have been told to keep it, or the map may leave a reference out."
        </p>
      }
    </section>
  }
  if selection.saving is some(saving) { <WithoutTheCall saving={saving} piece={piece}/> }
  <Places piece={piece}/>
  <OtherUsers piece={piece}/>
}

view UnknownKeeper(piece: Str) {
  <p class="warning unknown-keeper">
    "Discarded code keeps nothing, so the map doesn't record what keeps {short_name(piece)}. "
    if session.build.firmware.map.has_only_first_references {
      "Link with --cref to record every reference."
    } else {
      "The linker may have been told to keep it."
    }
  </p>
}

view Chain(links: [Reference]) {
  first = links.first() else return

  <ol class="chain">
    <li class="origin">
      <div>
        <PieceLink piece={first.from}/>
        if not first.is_request() { <small>" in the application"</small> }
      </div>
      <Need link={first}/>
    </li>
    for i, link in links key link.to {
      library = library_of(link.to, session.build.firmware.own) else ""
      <li>
        <div><PieceLink piece={link.to}/> <small>" in {library}"</small></div>
        if links.get(i + 1) is some(next) { <Need link={next}/> }
      </li>
    }
  </ol>
  if first.is_request() {
    <p>
      "The option " <code>"-u"</code> ", or " <code>"ENTRY"</code> " or " <code>"EXTERN"</code>
      " in the linker script, asks for " <code>{first.symbol}</code> "."
    </p>
  }
}

// What would happen to `piece`, and to the firmware, without the call that its chain begins with.
view WithoutTheCall(saving: Saving, piece: Str) {
  <section class="without">
    <h3>"Without the application's call"</h3>
    <p>
      "If {callers(saving)} stopped using " <code>{symbols_used(saving)}</code>
      <WhatGoes outcome={saving.outcome}/>
    </p>
    if not saving.outcome.leaving.has(piece) {
      <p>"{short_name(piece)} would stay, since other code needs it too."</p>
    }
    <Overflows outcome={saving.outcome}/>
    <Warnings outcome={saving.outcome}/>
    <Caveat/>
  </section>
}

// The chain is one reason among what may be several, and these are the rest.
view OtherUsers(piece: Str) {
  live others = session.build.firmware.references_to(piece)
    .filter(link => not (selection.chain?.has(link) else false))

  if @others.is_empty() { return }
  <section>
    <h3>
      if session.build.firmware.map.discarded.has(piece) {
        if selection.chain is none { "Named by" } else { "Also named by" }
      } else {
        if selection.chain is none { "Needed by" } else { "Also needed by" }
      }
    </h3>
    <ul class="rows users">
      for i, link in @others key i {
        <li><PieceLink piece={link.from}/> <Need link={link}/></li>
      }
    </ul>
  </section>
}

view Places(piece: Str) {
  <section class="places">
    <h3>"Where it is"</h3>
    <ul class="rows">
      for usage in session.build.firmware.usages key usage.region.name {
        for i, holding in holdings(usage.blocks, piece) key i {
          <li>
            <button
              class="link"
              title="Zoom to {hex(holding.start)}"
              on.click={zoom.reveal_bytes(usage, holding.start, holding.end)}
            >
              "{usage.region.name} {holding.section}"
              if holding.is_initial_values { " (initial values)" }
            </button>
            <span>{bytes(holding.size)}</span>
          </li>
        }
      }
    </ul>
  </section>
}
