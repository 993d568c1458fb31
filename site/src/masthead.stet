import icons { Icon }
import widgets/dialog
import ./days
import ./logbook
import ./office
import ./sheet
import ./showing

pub view Masthead() {
  live berths = showing.marina.berth_ids()
  live free = @berths.count(at => sheet.status_of(showing.marina, at, showing.today) == :free)

  <header class="masthead">
    <h1>"Berths Free Tonight"</h1>
    <p>
      <b class="tally">"{@free} of {@berths.size} at Gannet Haven"</b>
      <span class="date">{days.format("%A, %B %-d, %Y", showing.today)}</span>
    </p>
    <div class="controls">
      <label data-tip="Water to leave under every keel at low tide">
        "Depth margin"
        <input
          id="margin"
          type="number"
          min="0"
          max="5"
          step="0.05"
          value={showing.marina.margin}
          on.change={office.set_margin(value)}
        />
        "m"
      </label>
      <button
        class="ghost icon"
        aria-label="Undo"
        data-tip="Undo"
        disabled={not logbook.can_undo}
        on.click={logbook.undo_change()}
      >
        <Icon name={icons.undo_2}/>
      </button>
      <button
        class="ghost icon"
        aria-label="Redo"
        data-tip="Redo"
        disabled={not logbook.can_redo}
        on.click={logbook.redo_change()}
      >
        <Icon name={icons.redo_2}/>
      </button>
      <button class="ghost" on.click={ask_to_start_over()}>"Reset"</button>
    </div>
  </header>
}

action ask_to_start_over() {
  skip if running

  is_sure = await dialog.confirm(
    "Go back to the sample marina?",
    detail: "This replaces all of your berths, guests and bookings.",
    accept: "Replace them",
    is_destructive: true,
  )
  if is_sure { office.start_over() }
}
