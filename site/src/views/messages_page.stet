// A message for each doctor whose ring is withdrawn or accepted, and the changes to the roster.
import browser
import icons { Icon }
import widgets/toasts
import ../desk
import ../rules/cancellation_message { cancellations }
import ../rules/confirmation { confirmations }
import ../screen
import ./changes_table { ChangesTable }
import ./doctor { DoctorName, hue_of }

// The texts are kept, and not the doctors, so that a message that changes counts as not yet copied.
var copied = Set<Text>()

type Kind = cancellation | confirmation

live cancelling = cancellations(desk.board, desk.document.cancelled)
live confirming = confirmations(desk.board)
live texts = @cancelling.map(message => message.text) + @confirming.map(message => message.text)

// A message that goes and comes back has to be sent again, to overrule whatever came between.
task forget_copies_of_old_messages {
  run while not @copied.is_empty()
  restart on @texts

  current = Set.of(@texts)
  @copied.retain(text => current.has(text))
}

pub view MessagesPage() {
  <div class="page">
    if @texts.is_empty() {
      <div class="empty">
        <h2>"No messages yet"</h2>
        <p>"Accept a ring, and each doctor in it gets a confirmation here."</p>
        <button class="primary" on.click={screen.show(:swaps)}>"Go to the swaps"</button>
      </div>
    } else {
      <header class="row">
        <h2>{heading()}</h2>
        <button class="end" on.click={download(@texts)}>
          <Icon name={icons.download}/>"Download all"
        </button>
      </header>
      <Cancellations/>
      <Confirmations/>
    }
  </div>
}

fn heading() -> Text {
  if @cancelling.is_empty() { return "A message for each of {@confirming.size} doctors" }
  count = @cancelling.size.with_noun("cancellation", "cancellations")
  if @confirming.is_empty() { count } else { "{count} and {@confirming.size} confirmations" }
}

view Cancellations() {
  if @cancelling.is_empty() { return }
  <div class="row">
    <span class="muted">
      "Send the cancellations first. They stay here until you dismiss them."
    </span>
    <button class="end ghost" on.click={desk.dismiss(@cancelling.map(message => message.doctor))}>
      "Dismiss all"
    </button>
  </div>
  <div class="messages">
    for message in @cancelling {
      <Message kind={:cancellation} doctor={message.doctor} text={message.text}/>
    }
  </div>
}

view Confirmations() {
  if @confirming.is_empty() { return }
  <div class="messages">
    for message in @confirming {
      <Message kind={:confirmation} doctor={message.doctor} text={message.text}/>
    }
  </div>
  <header class="row">
    <h2>"Changes to the roster"</h2>
    <button class="end primary" on.click={desk.settle()}>"Write into the roster"</button>
  </header>
  <ChangesTable/>
}

const key_lines: List<Text> = ["You give up", "You now work", "You work", "You don't work"]

view Message(kind: Kind, doctor: Str, text: Str) {
  live is_copied = @copied.has(text)

  is_off = kind is :cancellation
  subject = if is_off { "Your shift swap is cancelled" } else { "Your shift swap" }

  <article class={kind.name} style.--hue={hue_of(doctor)}>
    if is_off {
      <div class="banner">
        <Icon name={icons.ban}/>"Cancellation"
        <button
          class="small"
          aria-label="Dismiss the cancellation for {doctor}"
          on.click={desk.dismiss([doctor])}
        >
          "Dismiss"
        </button>
      </div>
    }
    <header>
      <h3><DoctorName name={doctor}/></h3>
      <a
        class="button small ghost"
        aria-label={if is_off { "Email the cancellation to {doctor}" } else { "Email {doctor}" }}
        href="mailto:?subject={subject}&body={text}"
      >
        <Icon name={icons.mail}/>"Email"
      </a>
      <button
        class="small"
        aria-label={if is_off { "Copy the cancellation for {doctor}" } else { "Copy for {doctor}" }}
        on.click={copy_text(text)}
      >
        if @is_copied {
          <Icon name={icons.check}/>"Copied"
        } else {
          <Icon name={icons.clipboard}/>"Copy"
        }
      </button>
    </header>
    <div class="text">
      for at, line in text.lines() key at {
        <p class.key={key_lines.any(start => line.starts_with(start))}>{line}</p>
      }
    </div>
  </article>
}

action copy_text(text: Text) {
  queue if running

  if await Clipboard.write(text) {
    @copied.add(text)
  } else {
    toasts.show("This browser wouldn't copy it. Select the text and copy it by hand.", kind: :error)
  }
}

fn download(texts: [Text]) {
  Files.download(File([texts.join("\n\n----------\n\n")], "swap-messages.txt"))
}
