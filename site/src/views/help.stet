// What a newcomer needs: a word about the example, and how the page is used.
import widgets/dialog
import widgets/shortcuts
import ../commands
import ../desk

pub view Notice() {
  if desk.is_unreadable {
    <p class="notice" role="alert">
      "What was saved in this browser couldn't be read, so this is the example."
    </p>
  } else if desk.document.is_example {
    <p class="notice">
      <span>
        <b>"An example department. "</b>
        <span class="wide-only">
          "When no two doctors can swap directly, a ring of three, four or five often can."
        </span>
      </span>
      <button class="link" on.click={desk.start_empty()}>"Start your own roster"</button>
    </p>
  }
}

pub view HelpDialog(on.close) {
  <dialog.Dialog class="roomy" aria-labelledby="help-title" on.close={on.close()}>
    <h2 id="help-title">"How it works"</h2>
    <ol>
      <li>
        <b>"Enter the roster, "</b>
        "by hand or from a spreadsheet, and set the hours of rest and any limits."
      </li>
      <li><b>"Offer the shifts "</b>"that people want to give up. Each becomes a card."</li>
      <li>
        <b>"Draw an arrow "</b>"from each card to every shift that its owner would take instead."
      </li>
      <li>
        <b>"Accept rings. "</b>
        "Everyone in one gives a shift, and gets the one that their arrow points to."
      </li>
      <li><b>"Send the messages, "</b>"then write the trades into the roster."</li>
    </ol>
    <p class="muted">
      "Times are in {desk.document.zone}, and rest and limits are counted in real hours when the clocks change. Everything stays in this browser."
    </p>
    <shortcuts.Sheet commands={commands.listed}/>
    <footer><button class="primary" on.click={on.close()}>"Close"</button></footer>
  </dialog.Dialog>
}
