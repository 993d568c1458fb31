import widgets/dialog
import widgets/shortcuts { Command }
import widgets/toasts
import widgets/tooltips
import ./answer { Answer }
import ./berth_table { BerthTable }
import ./booking_card { BookingCard }
import ./booking_list { BookingList }
import ./clock
import ./extra_night
import ./guest_card { GuestCard }
import ./logbook
import ./marina { Marina }
import ./masthead { Masthead }
import ./notice_board { NoticeBoard }
import ./office
import ./page_presses
import ./radio { CallSlip }
import ./sample
import ./typed_days

// Only Check out, Undo, Redo and Reset can take a guest off the table. These claims cover every
// handler, including any that's added later.
claim before logbook.about_to_save(was, now) {
  every id, _ in was.guests {
    now.guests.has(id) or Marina.check_out(id: id) called or sample.marina called
  }
}

claim never uses Marina.check_out except [office.check_out]
claim never uses office.check_out except [notice_board.DueOut, GuestCard]
claim never uses sample.marina except [office.start_over, logbook.first_marina]
claim before office.start_over() { dialog.confirm returned true }

// Only Check in, Cancel, Undo, Redo and Reset can take a booking off the list.
claim before logbook.about_to_save(was, now) {
  every id, _ in was.bookings {
    now.bookings.has(id)
      or Marina.check_in(id: id) called
      or Marina.cancel(id: id) called
      or sample.marina called
  }
}

claim never uses Marina.check_in except [office.check_in]
claim never uses office.check_in except [notice_board.DueIn, booking_list.Buttons]
claim never uses Marina.cancel except [office.cancel_booking]
claim never uses office.cancel_booking except [booking_list.Buttons]

// No change renames a guest or clears a holder without a yes, except a rename on the guest's card.
claim before logbook.about_to_save(was, now) {
  now.keeps_names_of(was) or dialog.confirm returned true or office.about_to_correct_guest called
}

claim never uses office.about_to_correct_guest except [GuestCard]

// No id is freed for a later guest, or a tab that still shows the earlier one would act on him.
claim before logbook.about_to_save(was, now) { now.next_id >= was.next_id }
claim before logbook.about_to_restore(was, now) { now.next_id >= was.next_id }

// There's no other way to save.
claim never uses Storage.set except [logbook.commit, logbook.restore, logbook.save_the_sample]
claim never uses logbook.restore except [logbook.undo_change, logbook.redo_change]

// These go by the clock's date, since the one that's showing may be yesterday's. So does placing,
// but that's only tested, because the sample places guests who came yesterday.
claim before Marina.set_leaving_day(today: day) { clock.current_day returned day }
claim before extra_night.give_each(today: day) { clock.current_day returned day }
claim before Marina.move(today: day) { clock.current_day returned day }
claim before Marina.book(today: day) { clock.current_day returned day }
claim before Marina.check_in(today: day) { clock.current_day returned day }
claim before Marina.move_booking(today: day) { clock.current_day returned day }
claim before Marina.correct_booking(today: day) { clock.current_day returned day }
claim before Marina.set_booking_dates(today: day) { clock.current_day returned day }
claim before typed_days.read(today: day) { clock.current_day returned day }
claim before sample.marina(today: day) { clock.current_day returned day }

type Shortcut = undo | redo

const commands: List<Command<Shortcut>> = [
  Command { id: :undo, label: "Undo", keys: "mod+z" },
  Command { id: :redo, label: "Redo", keys: "mod+shift+z" },
]

view Page() {
  var listener = shortcuts.Listener()

  fn press(key: KeyEvent) {
    match @listener.press(key, commands) else return {
      :undo => logbook.undo_change()
      :redo => logbook.redo_change()
    }
  }

  <main on.keydown={press(event)} on.mount={page_presses.listen()}>
    <Masthead/>
    if logbook.is_unreadable {
      <p class="alert danger" role="alert">
        "The marina saved in this browser can't be read, so this is the sample one."
      </p>
    }
    <CallSlip><Answer/></CallSlip>
    <div class="desk">
      <NoticeBoard/>
      <BookingList/>
    </div>
    <BerthTable/>
    <GuestCard/>
    <BookingCard/>
    <dialog.ConfirmDialog/>
    <toasts.ToastList/>
    <tooltips.Tooltips/>
  </main>
}
