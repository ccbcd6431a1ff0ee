// The inspection's verdicts, each under its garment, and the score for the day.
import page { Rect }
import shading { vec2 }
import ../picture/scene
import ../picture/table { Area }
import ../play
import ../review { Finding, Plan, columns_for }
import ../status { Status }

// The browser lays this list out between the top bar and the card, with an empty place above each
// label. The garments are drawn in those places, so no text can cover them, whatever its size.
pub view Verdicts(findings: [Finding], count: Size) {
  var columns = 1

  task measure {
    loop {
      _ = await Window.next_frame()
      plan = measure_table(count) else continue
      @columns = columns_for(count, plan.top.size)
      play.send(:lay_table(plan))
    }
  }

  <ul class="verdicts" aria-label="Inspection">
    for number in 0..count {
      <li style.width="{share(@columns)}%" style.height="{share(count.ceil_div(@columns))}%">
        <div class="place"></div>
        <div class="below">
          if findings.get(number) is some(finding) {
            <p class="verdict" class.is-wet={finding.verdict != :dry}>
              <span class="name">"{finding.item.label}: "</span>
              <b>{finding.verdict.words()}</b>
            </p>
          }
        </div>
      </li>
    }
  </ul>
}

// This percentage is rounded down, so that a row never overflows.
fn share(parts: Int) -> F64 { F64(10_000 / parts) / 100.0 }

fn measure_table(count: Size) -> Plan? {
  canvas = try page.rect("canvas")
  var places = List<Area>()
  for number in 1..=count {
    places.push(area_of(try page.rect(".verdicts li:nth-child({number}) .place"), canvas))
  }

  Plan { top: area_of(try page.rect(".verdicts"), canvas), places }
}

fn area_of(box: Rect, canvas: Rect) -> Area {
  whole = vec2(F32(max(canvas.width, 1.0)), F32(max(canvas.height, 1.0)))
  size = vec2(F32(box.width), F32(box.height))
  center = scene.in_garden(vec2(F32(box.x), F32(box.y)) + size / 2, whole)
  Area { center, size: size * scene.pixel_size(whole) }
}

pub view Score(status: Status, checked: Size) {
  <div class="garment-card">
    <div>
      <h2 role="status">
        if checked < status.garments {
          "Inspecting…"
        } else {
          {score_in_words(status.dry_garments, status.garments)}
        }
      </h2>
    </div>
    <button class="small" on.click={play.command(:start(status.weekday))}>"Try again"</button>
    <button class="small primary" on.click={play.command(:start(status.weekday.next()))}>
      "On to {status.weekday.next().label}"
    </button>
  </div>
}

fn score_in_words(dry: Int, all: Int) -> Text {
  if dry == all { "Dry to the last pocket!" } else { "{dry} dry, and {all - dry} still wet." }
}

expect score_in_words(13, 13) == "Dry to the last pocket!"
expect score_in_words(12, 13) == "12 dry, and 1 still wet."
