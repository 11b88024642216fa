import icons { Icon }
import uploads
import ../session { Sample }

pub view TopBar() {
  <header>
    <span class="name"><Icon name={icons.cpu}/>"Firmware Map Explained"</span>
    <div class="row">
      <span class="muted wide-only">"Samples"</span>
      <div class="segmented" role="group" aria-label="Samples">
        for sample in Sample.all {
          <button
            aria-pressed={session.build.is_sample and session.build.name == sample.file_name}
            on.click={session.open_sample(sample)}
          >
            {sample.label}
          </button>
        }
      </div>
    </div>
    <uploads.FileButton class="primary" multiple={false} on.files={session.open_file(value)}>
      <Icon name={icons.folder_open}/>"Open a map file"
    </uploads.FileButton>
  </header>
}
