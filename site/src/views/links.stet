import ../rules/map { Reference, link_command }
import ../rules/pieces { short_name }
import ../selection
import ../session

// A piece's name, which can be clicked to have the piece explained. The link command is only named.
pub view PieceLink(piece: Str) {
  if piece == link_command {
    <b>{link_command}</b>
  } else if session.build.firmware.map.discarded.has(piece) {
    <Discarded><PieceButton piece={piece}/></Discarded>
  } else {
    <PieceButton piece={piece}/>
  }
}

view PieceButton(piece: Str) {
  <button class="link piece-link" title={piece} on.click={selection.choose_piece(piece)}>
    {short_name(piece)}
  </button>
}

pub view Need(link: Reference) {
  <span class="need">
    if link.caller is some(caller) { <code>{caller}</code> " " }
    "needs "
    if session.build.firmware.map.is_to_discarded_symbol(link) {
      <Discarded><code>{link.symbol}</code></Discarded>
    } else {
      <code>{link.symbol}</code>
    }
  </span>
}

// Marks the name of a discarded piece or symbol.
pub view Discarded(children: view()) {
  <span class="discarded">children() " " <span class="badge">"discarded"</span></span>
}
