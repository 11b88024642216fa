import uploads
import ./selection
import ./session
import ./views/inspector { Inspector }
import ./views/region { RegionCard }
import ./views/strip { Legend }
import ./views/top_bar { TopBar }
import ./views/verdict { Verdict }

view Page() {
  <uploads.DropZone
    class="app"
    on.files={session.open_file(value)}
    on.keydown.escape={selection.clear()}
  >
    <TopBar/>
    <main>
      <div class="workspace">
        if session.refusal is some(refusal) {
          <p class="alert danger" role="alert">{refusal}</p>
        }
        <Verdict/>
        <Legend/>
        for usage in session.build.firmware.usages key usage.region.name {
          <RegionCard usage={usage}/>
        }
      </div>
      <Inspector/>
    </main>
  </uploads.DropZone>
}
