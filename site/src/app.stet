// The page's frame.
import icons { Icon }
import widgets/dialog { ConfirmDialog }
import widgets/tabs
import widgets/toasts { ToastList }
import widgets/tooltips { Tooltips }
import ./about { About }
import ./checklist { OpenCard }
import ./copies_panel { CopiesPanel }
import ./history
import ./lost_list { LostList }
import ./open_card
import ./place_sheet { PlaceSheet }
import ./planning
import ./repair_panel { RepairPanel }
import ./schedule_panel { SchedulePanel }
import ./station
import ./stock_table { StockTable }
import ./terms_panel { TermsPanel }
import ./theater { Theater }
import ./trips_panel { TripsPanel }
import ./words

// Whichever button leads there, the cold isn't forgotten until she has been asked and has agreed.
claim before history.start_over() { dialog.confirm returned true }

claim before history.take_step(direction) {
  if direction == :undo {
    history.marks_that_undo_takes_off returned [] or dialog.confirm returned true
  }
}

claim before history.take_step(direction) {
  if direction == :redo {
    history.would_redo_reset returned false or dialog.confirm returned true
  }
}

// Nothing changes the station except by way of the history.
claim never uses station.replace except [history.take_step]
claim never uses station.change except [history.change]

table Screen | label: Str {
  plan       | "Plan a trip"
  stock      | "All stock"
}

view Page() {
  var screen = Screen.plan

  <div class="app dark">
    <header class="masthead">
      <h1><Icon name={icons.snowflake}/>"Spares in the Snow"</h1>
      <tabs.Tabs
        id="screens"
        aria-label="Screens"
        items={Screen.all}
        selected={@screen}
        on.select={@screen = value}
      >
        view label(tab) { {tab.label} }
      </tabs.Tabs>
      <p class="tagline">"Which of the telescope's spares take the least digging?"</p>
      <Toolbar/>
    </header>
    <main tabindex="-1">
      <UnreadableNotices/>
      <tabs.Panel id="screens">
        match @screen {
          :plan => <Planner/>
          :stock => {
            <LostList/>
            <StockTable/>
            <OpenCard/>
          }
        }
      </tabs.Panel>
    </main>
    <PlaceSheet/>
    <ConfirmDialog/>
    <ToastList/>
    <Tooltips/>
  </div>
}

view Toolbar() {
  var shows_about = false

  <div class="toolbar">
    <span
      class="clock"
      tabindex="0"
      data-tip="The station's clock moves when you log a trip, rest or wait for a part."
    >
      {words.clock(station.records.now)}
    </span>
    <button
      class="ghost icon"
      aria-label="Undo"
      data-tip="Undo"
      disabled={not history.can_undo}
      on.click={history.undo()}
    >
      <Icon name={icons.undo_2}/>
    </button>
    <button
      class="ghost icon"
      aria-label="Redo"
      data-tip="Redo"
      disabled={not history.can_redo}
      on.click={history.redo()}
    >
      <Icon name={icons.redo_2}/>
    </button>
    <button
      class="ghost icon"
      aria-label="How it works"
      data-tip="How it works"
      on.click={@shows_about = true}
    >
      <Icon name={icons.info}/>
    </button>
    if @shows_about { <About on.close={@shows_about = false}/> }
  </div>
}

// The first stays until she answers it, and the others until what couldn't be read is replaced.
view UnreadableNotices() {
  if station.is_warning_owed {
    <div class="alert danger row" role="alert">
      <p>
        "Your saved records couldn't be read, so this is the opening stock. "
        "It doesn't know what you've moved, used or let freeze."
      </p>
      <button class="small end" on.click={station.answer_warning()}>"I understand"</button>
    </div>
  }
  if open_card.is_unreadable {
    <p class="alert warning" role="alert">
      "Your saved trip card couldn't be read, so it was dropped, and nothing on it was logged."
    </p>
  }
  if planning.is_unreadable {
    <p class="alert warning" role="alert">
      "Your saved limit couldn't be read, so set it again before you go out."
    </p>
  }
}

view Planner() {
  <div class="planner">
    <aside><RepairPanel/><TermsPanel/></aside>
    <div>
      <Theater/>
      if not station.repair.needs.is_empty() { <SchedulePanel/> }
      <TripsPanel/>
      if not station.repair.needs.is_empty() { <CopiesPanel/> }
    </div>
  </div>
}
