// The day's stars, with words for which were earned, and its finish time.
import icons { Icon }
import ../rules/stars { Outcome, Star }
import ../rules/week { Weekday }
import ../status { clock_time }

// Until the last verdict, this only says what each star is for.
pub view Stars(outcome: Outcome, is_revealed: Bool, is_new_best: Bool) {
  <div class="stars">
    <p>
      <b class="finish">
        if is_revealed { {finish_in_words(outcome.finished_at)} } else { "Stars for:" }
      </b>
      if outcome.is_grans {
        <span class="grans"><b>"Gran's day"</b>", so not kept"</span>
      }
      if is_revealed and is_new_best { <b class="new-best">"New best!"</b> }
    </p>
    <ul aria-label="Stars">
      for star in Star.all {
        is_earned = outcome.earned.has(star)
        <li>
          <StarIcon is_earned={is_revealed and is_earned}/>
          if is_revealed {
            {if is_earned { "Earned: " } else { "Not earned: " }}
          }
          {goal_of(star, outcome.weekday)}
        </li>
      }
    </ul>
  </div>
}

pub fn finish_in_words(finished_at: Int?) -> Text {
  if finished_at is some(minute) { "Finished at {clock_time(minute)}" } else { "No finish time" }
}

pub view StarIcon(is_earned: Bool) {
  <span class="star" class.is-earned={is_earned}><Icon name={icons.star}/></span>
}

fn goal_of(star: Star, weekday: Weekday) -> Text {
  match star {
    :all_dry => "every garment dry"
    :all_ticked => "all three wanted in time"
    :on_target => "finished by {clock_time(weekday.target())}"
  }
}
