// The words and figures over the sky: the year, the timeline, the guide's remark, and where the
// stone is.
import icons { Icon }
import ./session
import ./timeline { Timeline }

pub view Readout() {
  <header>
    <div class="story">
      <h1>"A Cave Drop by Drop"</h1>
      <p class="year" role="timer">"Year {(session.year / 100 * 100).with_commas()}"</p>
      <div class="time-row">
        <Timeline/>
        <button class="ghost small" disabled={not session.can_undo} on.click={session.undo()}>
          <Icon name={icons.undo_2}/>
          "Undo"
        </button>
      </div>
      <p role="status">{session.remark.words}</p>
      if session.has_failed_to_keep {
        <p role="alert">"This browser can't keep your story, so a reload will lose it."</p>
      }
    </div>
    <dl class="tally" aria-label="Grains of stone">
      <Figure label="Solid stone" grains={session.stone.solid}/>
      <Figure label="Dissolved" grains={session.stone.dissolved}/>
      <Figure label="Out at the spring" grains={session.stone.carried_out}/>
      <Figure label="Grains in all" grains={session.stone.total}/>
    </dl>
  </header>
}

view Figure(label: Str, grains: Int) {
  <div><dt>{label}</dt><dd>{grains.with_commas()}</dd></div>
}
