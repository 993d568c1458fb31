import widgets/dialog
import widgets/shortcuts { Command }
import widgets/toasts
import widgets/tooltips
import ./answer { Answer }
import ./berth_table { BerthTable }
import ./guest_card { GuestCard }
import ./masthead { Masthead }
import ./notice_board { NoticeBoard }
import ./office
import ./radio { CallSlip }

type Shortcut = undo | redo

const commands: List<Command<Shortcut>> = [
  Command { id: :undo, label: "Undo", keys: "mod+z" },
  Command { id: :redo, label: "Redo", keys: "mod+shift+z" },
]

view Page() {
  var listener = shortcuts.Listener()

  fn press(key: KeyEvent) {
    match @listener.press(key, commands) else return {
      :undo => office.undo_change()
      :redo => office.redo_change()
    }
  }

  <main on.keydown={press(event)}>
    <Masthead/>
    if office.is_unreadable {
      <p class="alert danger" role="alert">
        "The marina saved in this browser can't be read, so this is the sample one."
      </p>
    }
    <CallSlip><Answer/></CallSlip>
    <NoticeBoard/>
    <BerthTable/>
    <GuestCard/>
    <dialog.ConfirmDialog/>
    <toasts.ToastList/>
    <tooltips.Tooltips/>
  </main>
}
