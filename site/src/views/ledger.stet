// A bar that shows where all the water is, and how much of it the rain has added.
import ../status { Accounts }

pub view Ledger(accounts: Accounts, rained: F64?) {
  <div class="ledger">
    <div class="bar" aria-hidden="true">
      <i class="cloth" style.flex-grow={accounts.cloth * 100.0}></i>
      <i class="air" style.flex-grow={accounts.air * 100.0}></i>
      <i class="ground" style.flex-grow={accounts.ground * 100.0}></i>
      <i class="away" style.flex-grow={accounts.blown_away * 100.0}></i>
    </div>
    <ul aria-label="Where the water is">
      <li><i class="cloth"></i>"Cloth {accounts.cloth.to_fixed(2)} L"</li>
      <li><i class="air"></i>"Air {accounts.air.to_fixed(2)}"</li>
      <li><i class="ground"></i>"Ground {accounts.ground.to_fixed(2)}"</li>
      <li><i class="away"></i>"Blown away {accounts.blown_away.to_fixed(2)}"</li>
    </ul>
    if rained is some(liters) {
      <p class="rained">"The rain has added {liters.to_fixed(2)} L"</p>
    }
  </div>
}
