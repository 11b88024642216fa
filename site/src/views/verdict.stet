// The headline, which says whether the firmware fits.
import ../session
import ../wording { bytes, listed }
import ./comparison { Growth }

pub view Verdict() {
  live overflows = session.build.firmware.usages
    .filter(usage => usage.overflow > 0)
    .map(usage => "{usage.region.name} overflows by {bytes(usage.overflow)}")

  <div class="verdict">
    <p class="muted">
      <code class="file-name">{session.build.name}</code>
      if session.build.is_sample {
        " is a sample. Drop your own map file anywhere on this page. It never leaves your computer."
      }
    </p>
    if @overflows.is_empty() {
      <h1 class="success">"Every region fits"</h1>
    } else {
      <h1 class="danger">{listed(@overflows)}</h1>
    }
    <Growth/>
    for i, remark in session.build.firmware.map.remarks key i { <p class="warning">{remark}</p> }
  </div>
}
