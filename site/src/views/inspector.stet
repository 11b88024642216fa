// The side panel, which explains whatever is chosen.
import icons { Icon }
import ../drawing/marks { look_of }
import ../rules/runs { Fill, Run }
import ../selection
import ../session
import ../wording { address_range, bytes }
import ../zoom
import ./links { PieceLink }
import ./piece { PieceDetails }
import ./ranking { CostlyCalls }

pub view Inspector() {
  <aside
    id="inspector"
    class="panel"
    class.has-choice={selection.choice is not none}
    aria-label="Explanation"
    tabindex="-1"
  >
    if selection.choice is some(choice) {
      <button
        class="ghost icon small close"
        aria-label="Close the explanation"
        on.click={selection.clear()}
      >
        <Icon name={icons.x}/>
      </button>
      match choice {
        :piece(piece) => <PieceDetails piece={piece}/>
        :bytes(region, run) => <RunDetails region={region} run={run}/>
      }
    } else {
      <CostlyCalls/>
    }
  </aside>
}

table meaning(fill: Fill) -> Str {
  :used    => "One piece has these bytes."
  :overlap => "Several parts claim these bytes. They're counted once, for the first one below."
  :padding => "The linker filled these bytes, usually so that what follows is aligned."
  :gap     => "Nothing is here, but something lies beyond. To use these bytes, something has to be moved into them."
  :free    => "Nothing is placed from here to the end of the region."
}

view RunDetails(region: Str, run: Run) {
  usage = session.build.firmware.usages.first_where(it => it.region.name == region) else return

  <hgroup>
    <h2>"{look_of(run, session.build.firmware.own).label}: {bytes(run.size())}"</h2>
    <p>"{region}, " <code>{address_range(run.start, run.end)}</code></p>
  </hgroup>
  <p>{meaning(run.fill)}</p>
  <p>
    <button on.click={zoom.reveal_bytes(usage, run.start, run.end)}>"Zoom to these bytes"</button>
  </p>
  <ul class="rows claimants">
    for i, block in usage.blocks.filter(it => it.covers(run.start)) key i {
      piece = block.piece else continue
      <li>
        <span><PieceLink piece={piece}/> " in {block.section}"</span>
        <code class="muted">{address_range(block.start, block.end)}</code>
      </li>
    }
  </ul>
}
