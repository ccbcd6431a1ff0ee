// The card between the baskets, which says whatever matters most at the moment.
import ../play
import ../status { Status }
import ./garment_card { GarmentCard }
import ./inspection { Score }
import ./ledger { Ledger }
import ./stars { Stars }

pub view LawnCard(status: Status) {
  <footer class="pane lawn-card">
    if status.findings is some(findings) and status.outcome is some(outcome) {
      <Stars
        outcome={outcome}
        is_revealed={findings.size == status.garments}
        is_new_best={play.is_new_best}
      />
      <Score status={status} checked={findings.size}/>
    } else if status.chosen is some(chosen) {
      <GarmentCard chosen={chosen}/>
    } else if status.rained is not none {
      <p class="hint"><b>"The rain is here."</b></p>
    } else {
      <p class="hint">
        <b>{status.weekday.forecast()}</b>
        if status.settings.is_gran_helping {
          " Gran is racing the rain. Drag some washing to take over."
        } else {
          " Drag to hang, tap to fold, and fill the right-hand basket by four."
        }
      </p>
    }
    <Ledger accounts={status.accounts} rained={status.rained}/>
  </footer>
}
