import widgets/toasts
import widgets/tooltips
import ./answer { Answer }
import ./berth_table { BerthTable }
import ./days
import ./guest_card { GuestCard }
import ./notice_board { NoticeBoard }
import ./office
import ./radio { CallSlip }
import ./sheet

view Page() {
  <main>
    <Masthead/>
    if office.is_unreadable {
      <p class="alert danger" role="alert">
        "The marina saved in this browser can't be read, so this is the sample one."
      </p>
    }
    <CallSlip><Answer/></CallSlip>
    <NoticeBoard/>
    <BerthTable/>
    <GuestCard/>
    <toasts.ToastList/>
    <tooltips.Tooltips/>
  </main>
}

view Masthead() {
  live berths = office.marina.berth_ids()
  live free = @berths.count(at => sheet.status_of(office.marina, at, office.today) == :free)

  <header class="masthead">
    <h1>"Berths Free Tonight"</h1>
    <p>
      <b class="tally">"{@free} of {@berths.size} at Gannet Haven"</b>
      <span class="date">{days.format("%A, %B %-d, %Y", office.today)}</span>
    </p>
  </header>
}
