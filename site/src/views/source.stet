// The map file as it was written. For a sample, that shows the layout.
import browser
import icons { Icon }
import extra/code_view
import ../navigation
import ../session

pub view Source() {
  <div class="row">
    <p class="muted">
      "The comments in either sample explain the simple layout. GNU ld's own maps open too."
    </p>
    <button class="end" on.click={Files.download(File([session.build.text], session.build.name))}>
      <Icon name={icons.download}/>"Download"
    </button>
  </div>
  <code_view.Code
    id="source"
    text={session.build.text}
    title={session.build.name}
    language="text"
    marked={navigation.marked_line.map(line => (line, line))}
  />
}
