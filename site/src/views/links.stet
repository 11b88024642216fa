import ../rules/pieces { short_name }
import ../selection

// A piece's name, which can be clicked to have the piece explained.
pub view PieceLink(piece: Str) {
  <button class="link piece-link" title={piece} on.click={selection.choose_piece(piece)}>
    {short_name(piece)}
  </button>
}
