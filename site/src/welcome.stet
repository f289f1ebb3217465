// What a visitor sees: the idea of the app, beside the form to sign in.
import /src/standing { Balance }
import ./coins { Coins }
import ./sign_in { SignInForm }

pub view Welcome() {
  <main>
    <div class="pitch">
      <Coins balance={Balance { left: 3, reserved: 2, spent: 0 }} is_large={true}/>
      <h1>"Late Day Wallet"</h1>
      <p>"An extension when you need one, without having to ask."</p>
      <ol>
        <li>"Everyone gets the same late days for the term."</li>
        <li>"Reserve some before a deadline to push it back."</li>
        <li>"Hand in, and the days that you didn't need come back."</li>
      </ol>
    </div>
    <div class="form"><SignInForm/></div>
  </main>
}
