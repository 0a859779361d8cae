// What someone sees in place of any screen that needs an account.
import icons { Icon }
import ./sign_in { SignInForm }

pub view Welcome() {
  <main>
    <div class="dark pitch">
      <p class="name"><Icon name={icons.footprints}/>"Next Runner Up"</p>
      <p class="slogan">"Know when you're up. " <em>"Sleep until then."</em></p>
      <ul class="wide-only">
        <li><Icon name={icons.timer}/>"Whoever sees a handoff records its time."</li>
        <li>
          <Icon name={icons.alarm_clock}/>"Every later runner learns when to be at the roadside."
        </li>
        <li><Icon name={icons.heart}/>"Family follow along from home, with no account."</li>
      </ul>
    </div>
    <div class="entry"><SignInForm/></div>
  </main>
}
