// The garments that are wanted early, and the target for the whole wash.
import icons { Icon }
import ../play
import ../status { Entry, Status, clock_time }

pub view WantedList(status: Status) {
  <ul class="pane wanted" aria-label="Wanted today">
    for entry in status.entries key entry.wanted.item {
      <li><EntryButton entry={entry}/></li>
    }
    <li class="target">
      <span>"Target {clock_time(status.weekday.target())} "</span>
      if status.is_grans { <b class="grans">"Gran's day"</b> }
    </li>
  </ul>
}

view EntryButton(entry: Entry) {
  <button
    class="plain entry is-{entry.standing.name}"
    on.click={play.send(:act(:choose(entry.wanted.item)))}
  >
    <span>"{entry.wanted.item.label} "</span>
    <b>
      match entry.standing {
        :waiting => "by {clock_time(entry.wanted.by)}"
        :urgent => {
          <Icon name={icons.alarm_clock}/>
          "by {clock_time(entry.wanted.by)}"
        }
        :ticked => {
          <Icon name={icons.check}/>
          "Done"
        }
        :missed => "Missed"
      }
    </b>
  </button>
}
