// The headline, which says whether the firmware fits.
import ../findings { doubt_finding, link_failures }
import ../rules/firmware { Firmware }
import ../rules/fit { doubts_of, fit_of, headline_of }
import ../session
import ../wording { bytes, listed }
import ./comparison { Growth }

pub view Verdict() {
  live failures = link_failures(session.build.firmware).map(it => it.text)
  live warnings = doubts_of(session.build.firmware).map(it => doubt_finding(it).text)
    + session.build.firmware.map.remarks

  <div class="verdict">
    <p class="muted">
      <code class="file-name">{session.build.name}</code>
      if session.build.is_sample {
        " is a sample. Drop your own map file anywhere on this page. It never leaves your computer."
      }
    </p>
    match headline_of(session.build.firmware) {
      :some_overflow => <h1 class="danger">{overflows(session.build.firmware)}</h1>
      :all_seem_to_fit => <h1 class="warning">"Every region seems to fit"</h1>
      :all_fit => <h1 class="success">"Every region fits"</h1>
    }
    for i, failure in @failures key i { <p class="danger">{failure}</p> }
    <Growth/>
    for i, warning in @warnings key i { <p class="warning">{warning}</p> }
  </div>
}

fn overflows(firmware: Firmware) -> Text {
  listed(firmware.usages.filter_map(usage => match fit_of(usage, firmware) {
    :overflows => "{usage.region.name} overflows by {bytes(usage.overflow)}"
    :seems_to_overflow => "{usage.region.name} seems to overflow by {bytes(usage.overflow)}"
    :fits | :seems_to_fit => none
  }))
}
