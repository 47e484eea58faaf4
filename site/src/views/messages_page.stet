// What comes of the accepted rings: a message for each doctor, and the changes to the roster.
import browser
import icons { Icon }
import widgets/toasts
import ../desk
import ../rules/confirmation { Confirmation, confirmations }
import ../screen
import ./changes_table { ChangesTable }
import ./doctor { DoctorName, hue_of }

// The texts are kept, and not the doctors, so that a message that changes counts as not yet copied.
var copied = Set<Text>()

pub view MessagesPage() {
  live messages = confirmations(desk.board)

  <div class="page">
    if @messages.is_empty() {
      <div class="empty">
        <h2>"No messages yet"</h2>
        <p>"Accept a ring, and each doctor in it gets a confirmation here."</p>
        <button class="primary" on.click={screen.show(:swaps)}>"Go to the swaps"</button>
      </div>
    } else {
      <header class="row">
        <h2>"A message for each of {@messages.size} doctors"</h2>
        <button class="end" on.click={download(@messages)}>
          <Icon name={icons.download}/>"Download all"
        </button>
      </header>
      <div class="messages">
        for message in @messages { <Message message={message}/> }
      </div>
      <header class="row">
        <h2>"Changes to the roster"</h2>
        <button class="end primary" on.click={desk.settle()}>"Write into the roster"</button>
      </header>
      <ChangesTable/>
    }
  </div>
}

view Message(message: Confirmation) {
  live is_copied = @copied.has(message.text)

  <article style.--hue={hue_of(message.doctor)}>
    <header>
      <h3><DoctorName name={message.doctor}/></h3>
      <a
        class="button small ghost"
        aria-label="Email {message.doctor}"
        href="mailto:?subject=Your%20shift%20swap&body={message.text}"
      >
        <Icon name={icons.mail}/>"Email"
      </a>
      <button
        class="small"
        aria-label="Copy for {message.doctor}"
        on.click={copy_text(message.text)}
      >
        if @is_copied {
          <Icon name={icons.check}/>"Copied"
        } else {
          <Icon name={icons.clipboard}/>"Copy"
        }
      </button>
    </header>
    <div class="text">
      for at, line in message.text.lines() key at {
        <p class.key={line.starts_with("You give up") or line.starts_with("You now work")}>
          {line}
        </p>
      }
    </div>
  </article>
}

action copy_text(text: Text) {
  queue if running

  if await Clipboard.write(text) {
    @copied.add(text)
  } else {
    toasts.show("This browser wouldn't copy it. Select the text and copy it by hand.", kind: :error)
  }
}

fn download(messages: [Confirmation]) {
  text = messages.map(message => message.text).join("\n\n----------\n\n")
  Files.download(File([text], "swap-messages.txt"))
}
