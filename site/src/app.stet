import uploads
import widgets/tabs
import ./navigation { Tab }
import ./selection
import ./session
import ./views/archive_table { ArchiveTable }
import ./views/comparison { Comparison }
import ./views/finding_list { FindingList }
import ./views/inspector { Inspector }
import ./views/piece_table { PieceTable }
import ./views/region { Regions }
import ./views/source { Source }
import ./views/symbol_table { SymbolTable }
import ./views/top_bar { TopBar }
import ./views/verdict { Verdict }

view Page() {
  <uploads.DropZone
    class="app"
    on.files={session.open_file(value)}
    on.keydown.escape={selection.clear()}
  >
    <TopBar/>
    <main>
      <div class="workspace">
        if session.refusal is some(refusal) {
          <p id="refusal" class="alert danger" role="alert">{refusal}</p>
        }
        <Verdict/>
        <Views/>
      </div>
      <Inspector/>
    </main>
  </uploads.DropZone>
}

view Views() {
  <tabs.Tabs
    id="views"
    aria-label="Views"
    items={Tab.all}
    selected={navigation.tab}
    on.select={navigation.show(value)}
  >
    view label(tab) { {tab.label} }
  </tabs.Tabs>

  // The key keeps one file's searches and filters from hiding the next one's rows.
  <tabs.Panel
    id="views"
    key={session.files_opened}
    class={if navigation.tab is :memory { "workspace" } else { "panel" }}
  >
    match navigation.tab {
      :memory => <Regions/>
      :pieces => <PieceTable/>
      :archives => <ArchiveTable/>
      :symbols => <SymbolTable/>
      :changes => <Comparison/>
      :findings => <FindingList/>
      :source => <Source/>
    }
  </tabs.Panel>
}
