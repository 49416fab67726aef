// What a visitor sees: what the app is for, and the form to sign in.
import icons { Icon }
import ./sign_in { SignInForm }

pub view Welcome() {
  <div class="welcome">
    <div class="picture">
      <span class="dry"><Icon name={icons.sun}/></span>
      <span class="wet"><Icon name={icons.cloud_rain}/></span>
      <svg viewBox="0 0 240 72" aria-hidden="true">
        <path class="shade" d="M0 70 H50 V54 H105 V40 H135 V22 H190 V4 H240 V70 Z"/>
        <path class="dry" d="M0 70 H50 V54 H105 V40 H165 V32 H212 V16 H240"/>
        <path class="wet" d="M0 70 H80 V62 H135 V22 H190 V4 H240"/>
      </svg>
    </div>
    <h1>"The Rain Plan"</h1>
    <p class="muted">
      "Plan your fair for sun and for rain. See how long you can put off choosing, and what waiting will cost."
    </p>
  </div>
  <SignInForm/>
}
