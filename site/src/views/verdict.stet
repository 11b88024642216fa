// The headline, which says whether the firmware fits.
import ../findings { doubts, link_failures }
import ../session
import ../wording { bytes, listed }
import ./comparison { Growth }

pub view Verdict() {
  live overflows = session.build.firmware.usages.filter(usage => usage.overflow > 0).map(usage => {
    verb = if session.is_in_doubt(usage) { "seems to overflow" } else { "overflows" }
    "{usage.region.name} {verb} by {bytes(usage.overflow)}"
  })

  live failures = link_failures(session.build.firmware).map(it => it.text)
  live warnings =
    doubts(session.build.firmware).map(it => it.text) + session.build.firmware.map.remarks

  <div class="verdict">
    <p class="muted">
      <code class="file-name">{session.build.name}</code>
      if session.build.is_sample {
        " is a sample. Drop your own map file anywhere on this page. It never leaves your computer."
      }
    </p>
    if not @overflows.is_empty() {
      <h1 class="danger">{listed(@overflows)}</h1>
    } else if @failures.is_empty() and @warnings.is_empty() {
      <h1 class="success">"Every region fits"</h1>
    } else {
      <h1 class="warning">"Every region seems to fit"</h1>
    }
    for i, failure in @failures key i { <p class="danger">{failure}</p> }
    <Growth/>
    for i, warning in @warnings key i { <p class="warning">{warning}</p> }
  </div>
}
