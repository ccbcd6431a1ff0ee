// The card between the baskets, which says whatever matters most at the moment.
import ../status { Status }
import ./garment_card { GarmentCard }
import ./ledger { Ledger }
import ./report { Score }

pub view LawnCard(status: Status) {
  <footer class="pane lawn-card">
    if status.findings is some(findings) {
      <Score status={status} checked={findings.size}/>
    } else if status.chosen is some(chosen) {
      <GarmentCard chosen={chosen}/>
    } else {
      <p class="hint">
        <b>{status.weekday.forecast()}</b>
        " Drag the washing about, or tap it to feel and fold it."
      </p>
    }
    <Ledger accounts={status.accounts}/>
  </footer>
}
