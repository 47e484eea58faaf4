// Call Shift Swap Rings finds trades among three, four or five doctors when no direct swap exists.
import widgets/dialog
import widgets/tabs
import widgets/toasts
import widgets/tooltips
import ./commands
import ./consent
import ./desk
import ./document { Document }
import ./screen
import ./views/help { Notice }
import ./views/messages_page { MessagesPage }
import ./views/roster_page { RosterPage }
import ./views/swap_page { SwapPage }
import ./views/top_bar { TopBar }

// No handler drops an accepted ring unasked. Apart from Undo and Redo, everything is saved by
// `desk.save`, which needs consent, and only withdrawing a ring gives that without a question.
claim never uses Storage.set except [desk.save, desk.step_back, desk.step_forward]
claim never uses consent.to_withdraw except [desk.withdraw]

// No old shift is cleared unasked.
claim before Document.without_old_shifts(_, _, _) { dialog.confirm returned true }

view Page() {
  <div class="app" on.keydown={commands.press(event)}>
    <div>
      <TopBar/>
      <Notice/>
    </div>
    <main>
      <tabs.Panel id="screens" class="screen" key={screen.current}>
        match screen.current {
          :roster => <RosterPage/>
          :swaps => <SwapPage/>
          :messages => <MessagesPage/>
        }
      </tabs.Panel>
    </main>
    <dialog.ConfirmDialog/>
    <toasts.ToastList/>
    <tooltips.Tooltips/>
  </div>
}
