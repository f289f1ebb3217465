// A wallet, drawn with a coin for each late day.
import /share/late_days { in_words }
import /src/standing { Balance }

pub view Coins(balance: Balance, is_large: Bool = false) {
  <span
    class="coins"
    class.large={is_large}
    role="img"
    aria-label="{balance.left} left, {balance.reserved} reserved, {balance.spent} spent"
  >
    for _ in 0..balance.left { <i class="coin left"></i> }
    for _ in 0..balance.reserved { <i class="coin reserved"></i> }
    for _ in 0..balance.spent { <i class="coin spent"></i> }
  </span>
}

pub view WalletCard(balance: Balance) {
  total = balance.left + balance.reserved + balance.spent

  <div class="wallet" role="group" aria-label="Your wallet">
    <p class="caption">"Your wallet"</p>
    <p class="balance"><b>"{balance.left}"</b> " of {in_words(total)} left"</p>
    <Coins balance={balance} is_large={true}/>
    <ul class="legend">
      <li><i class="coin reserved"></i>"{balance.reserved} reserved"</li>
      <li><i class="coin spent"></i>"{balance.spent} spent"</li>
    </ul>
  </div>
}
