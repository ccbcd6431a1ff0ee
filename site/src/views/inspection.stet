// The inspection's verdicts, each under its garment, and the score for the day.
import browser
import page { Rect }
import shading { Vec2, vec2 }
import ../inspection { Finding, Plan, columns_for }
import ../picture/scene
import ../picture/table { Area }
import ../play
import ../status { Status }

// The browser lays this list out between the top bar and the card, with an empty place above each
// label. The garments are drawn in those places, so no text can cover them, whatever its size.
pub view Verdicts(findings: [Finding], count: Size) {
  var columns = 1

  fn measure(list: HTMLUListElement) {
    loop {
      _ = await Window.next_frame()
      plan = measure_table(list, count) else continue

      // Until the columns suit the table, the places may be far below it.
      suitable = columns_for(count, plan.top.size)
      if @columns == suitable { play.send(:lay_table(plan)) }
      @columns = suitable
    }
  }

  // The arrows are kept from the page's shortcuts, so that they scroll it.
  <ul
    class="verdicts"
    aria-label="Inspection"
    tabindex="0"
    on.mount={await measure(element)}
    on.keydown={if event.key is "ArrowUp" | "ArrowDown" { event.stop_propagation() }}
  >
    for number in 0..count {
      <li style.width="{share(@columns)}%">
        <div class="place"></div>
        <div class="below">
          if findings.get(number) is some(finding) {
            <p class="verdict" class.is-wet={finding.verdict != :dry}>
              <span class="name">"{finding.item.label}: "</span>
              <b>{finding.verdict.words()}</b>
            </p>
          }
        </div>
      </li>
    }
  </ul>
}

// This percentage is rounded down, so that a row never overflows.
fn share(parts: Int) -> F64 { F64(10_000 / parts) / 100.0 }

// The places are given as they'd be with no scrolling, so that the garments don't trail behind it.
fn measure_table(list: HTMLUListElement, count: Size) -> Plan? {
  canvas = try page.rect("canvas")
  whole = vec2(F32(max(canvas.width, 1.0)), F32(max(canvas.height, 1.0)))
  var places = List<Area>()
  for number in 1..=count {
    box = try page.rect(".verdicts li:nth-child({number}) .place")
    places.push(area_of(Rect { ..box, y: box.y + list.scroll_top }, whole))
  }

  scrolled = F32(list.scroll_top) * scene.pixel_size(whole)
  Plan {
    top: area_of(try page.rect(".verdicts"), whole),
    places,
    scrolled: if list.scroll_height > list.client_height { scrolled } else { none },
  }
}

fn area_of(box: Rect, whole: Vec2) -> Area {
  size = vec2(F32(box.width), F32(box.height))
  center = scene.in_garden(vec2(F32(box.x), F32(box.y)) + size / 2, whole)
  Area { center, size: size * scene.pixel_size(whole) }
}

pub view Score(status: Status, checked: Size) {
  <div class="card-row">
    <div>
      <h2 role="status">
        if checked < status.garments {
          "Inspecting…"
        } else {
          {score_in_words(status.dry_garments, status.garments)}
        }
      </h2>
    </div>
    <button class="small" on.click={play.send(:start(status.weekday))}>"Try again"</button>
    <button class="small primary" on.click={play.send(:start(status.weekday.next()))}>
      "On to {status.weekday.next().label}"
    </button>
  </div>
}

fn score_in_words(dry: Int, all: Int) -> Text {
  if dry == all { "Dry to the last pocket!" } else { "{dry} dry, and {all - dry} still wet." }
}

expect score_in_words(13, 13) == "Dry to the last pocket!"
expect score_in_words(12, 13) == "12 dry, and 1 still wet."
