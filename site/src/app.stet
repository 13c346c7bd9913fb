// The page's frame.
import icons { Icon }
import widgets/toasts { ToastList }
import widgets/tooltips { Tooltips }
import ./copies_panel { CopiesPanel }
import ./place_sheet { PlaceSheet }
import ./repair_panel { RepairPanel }
import ./station
import ./terms_panel { TermsPanel }
import ./theater { Theater }
import ./trips_panel { TripsPanel }
import ./words

view Page() {
  <div class="app dark">
    <header class="masthead">
      <h1><Icon name={icons.snowflake}/>"Spares in the Snow"</h1>
      <Toolbar/>
    </header>
    <main><Planner/></main>
    <PlaceSheet/>
    <ToastList/>
    <Tooltips/>
  </div>
}

view Toolbar() {
  <div class="toolbar">
    <span
      class="clock"
      data-tip="The station's clock moves when you log a trip or wait for a part."
    >
      {words.clock(station.records.now)}
    </span>
    <button
      class="ghost icon"
      aria-label="Undo"
      data-tip="Undo"
      disabled={not station.can_undo}
      on.click={station.undo()}
    >
      <Icon name={icons.undo_2}/>
    </button>
    <button
      class="ghost icon"
      aria-label="Redo"
      data-tip="Redo"
      disabled={not station.can_redo}
      on.click={station.redo()}
    >
      <Icon name={icons.redo_2}/>
    </button>
  </div>
}

view Planner() {
  <div class="planner">
    <aside><RepairPanel/><TermsPanel/></aside>
    <div>
      <Theater/>
      <TripsPanel/>
      if not station.repair.needs.is_empty() { <CopiesPanel/> }
    </div>
  </div>
}
