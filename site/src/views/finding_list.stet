import ../navigation
import ../selection
import ../session

pub view FindingList() {
  if session.findings.is_empty() {
    <p>"There are no overflows, overlaps or gaps, and every library piece has a reason."</p>
  }
  <ul class="findings">
    for i, finding in session.findings key i row_height 40 {
      <li>
        <span class="badge {finding.severity.tone}">{finding.severity.label}</span>
        <p>{finding.text}</p>
        if finding.subject is some(subject) {
          <button class="link" on.click={selection.choose(subject)}>"Explain"</button>
        }
        if finding.line is some(line) {
          <button class="link" on.click={navigation.show_line(line)}>"Line {line}"</button>
        }
      </li>
    }
  </ul>
}
