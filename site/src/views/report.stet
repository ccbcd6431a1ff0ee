// The inspection's verdicts, each under its garment, and the score for the day.
import ../play
import ../review { Finding }
import ../rules/garden
import ../status { Status }

pub view Verdicts(findings: [Finding]) {
  <ul class="verdicts" aria-label="Inspection">
    for finding in findings key finding.item {
      <li
        class="verdict"
        class.is-wet={finding.verdict != :dry}
        style.left="{F64(finding.slot.x) / garden.width * 100.0}%"
        style.top="{(F64(finding.slot.y) + 7.4) / garden.height * 100.0}%"
      >
        <span class="name sr-only">"{finding.item.label}: "</span>
        {finding.verdict.words()}
      </li>
    }
  </ul>
}

pub view Score(status: Status, checked: Size) {
  <div class="garment-card">
    <div>
      <h2 role="status">
        if checked < status.garments {
          "Inspecting…"
        } else {
          {score_in_words(status.dry_garments, status.garments)}
        }
      </h2>
    </div>
    <button class="small" on.click={play.command(:start(status.weekday))}>"Try again"</button>
    <button class="small primary" on.click={play.command(:start(status.weekday.next()))}>
      "On to {status.weekday.next().label}"
    </button>
  </div>
}

fn score_in_words(dry: Int, all: Int) -> Text {
  if dry == all { "Dry to the last pocket!" } else { "{dry} dry, and {all - dry} still wet." }
}

expect score_in_words(13, 13) == "Dry to the last pocket!"
expect score_in_words(12, 13) == "12 dry, and 1 still wet."
