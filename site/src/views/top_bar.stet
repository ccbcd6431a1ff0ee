// The clock and the score on the left, and the buttons for the whole day on the right. The day's
// list and Undo hang below them until the inspection.
import icons { Icon }
import ../play
import ../rules/weather
import ../status { Status, clock_time, rain_warning }
import ./undo_button { UndoButton }
import ./wanted_list { WantedList }

pub view TopBar(status: Status) {
  <header class="top-bar">
    <div class="pane clock" class.is-urgent={status.minute >= weather.rain_starts - 30}>
      <h1>{status.weekday.label}</h1>
      <b role="timer">{clock_time(status.minute)}</b>
      <span class="rain"><Icon name={icons.cloud_rain}/>{rain_warning(status.minute)}</span>
      <span class="score">
        <Icon name={icons.shirt}/>"{status.dry_garments} of {status.garments} dry"
      </span>
      <progress
        aria-label="Time until the rain"
        value={status.minute - weather.day_starts}
        max={weather.rain_starts - weather.day_starts}
      ></progress>
    </div>
    if status.hung_garments > 0 and weather.rain_starts - 60 <= status.minute < weather.day_ends {
      <button class="danger rush" on.click={play.send(:act(:bring_all_in))}>
        <Icon name={icons.umbrella}/>
        "Bring it all in"
      </button>
    }
    <div class="pane tools">
      <button
        class="ghost"
        aria-pressed={status.settings.is_gran_helping}
        data-tip="Let Gran mind the washing"
        on.click={play.send(:toggle(:gran))}
      >
        <Icon name={icons.glasses}/>
        "Gran"
      </button>
      <Toggle
        label="Show the water"
        icon={icons.droplets}
        is_on={status.settings.shows_water}
        on.click={play.send(:toggle(:show_water))}
      />
      <Toggle
        label="Pause"
        icon={icons.pause}
        is_on={status.settings.is_paused}
        on.click={play.send(:toggle(:pause))}
      />
      <Toggle
        label="Hurry"
        icon={icons.fast_forward}
        is_on={status.settings.is_hurrying}
        on.click={play.send(:toggle(:hurry))}
      />
      <button
        class="ghost icon week-button"
        aria-label="The week"
        data-tip="The week"
        on.click={play.open(:week)}
      >
        <Icon name={icons.calendar_days}/>
        <span>"The week"</span>
      </button>
      <button
        class="ghost icon"
        aria-label="How to play"
        data-tip="How to play"
        on.click={play.open(:help)}
      >
        <Icon name={icons.circle_question_mark}/>
      </button>
    </div>
    if status.findings is none { <WantedList status={status}/> }
  </header>
  if status.findings is none { <UndoButton can_undo={status.can_undo}/> }
}

view Toggle(label: Str, icon: icons.Drawing, is_on: Bool, ...button) {
  <button class="ghost icon" aria-label={label} aria-pressed={is_on} data-tip={label} ...>
    <Icon name={icon}/>
  </button>
}
