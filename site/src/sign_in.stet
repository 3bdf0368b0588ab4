// Signing in, which loads the page afresh, at the same address.
import messages
import ../../share/standing { Standing }
import ../../src/account
import ./layout { Field }
import ./standings { Jar }

table Say    | text: Literal? {
  welcome    | `The shared kiln's glaze book`
  about      | `See which glazes are safe to fire beside your neighbors' pots. Your recipes stay between you and the keeper.`
  ask_keeper | `New here? Ask the kiln keeper for an invitation.`
  email      | `Email`
  password   | `Password`
  sign_in    | `Sign in`
  forgot     | `Forgot your password?`
  ended      | `Your session has ended.`
  leave      | `Continue as a visitor`
}

Say is translated

pub view SignInForm() {
  <div class="card stack sign-in">
    <div class="row">
      for standing in Standing.all key standing { <Jar standing={standing}/> }
    </div>
    <hgroup><h1>{say(:welcome)}</h1><p>{say(:about)}</p></hgroup>
    <form on.submit={await Server.account.sign_in(form)}>
      <Field label={say(:email)} name="email" type="email" required autocomplete="username"/>
      <Field
        label={say(:password)}
        name="password"
        type="password"
        required
        autocomplete="current-password"
      />
      <button class="primary">{say(:sign_in)}</button>
      // This loads a new page, so that SignInAgain doesn't stay over it.
      <a href="/forgot-password" rel="external">{say(:forgot)}</a>
    </form>
    <p class="muted">{say(:ask_keeper)}</p>
  </div>
}

// For a session that ends while a screen is open. The same member signs in with no reload.
pub view SignInAgain() {
  // Escape does nothing, since there's no screen to go back to.
  <dialog aria-label="Sign in again" class="sign-in-again" on.cancel={}>
    <SignInForm/>

    // This follows the form so that it doesn't get the focus, where a typed space would press it.
    <div class="row">
      <p>{say(:ended)}</p>
      <button class="end" on.click={Nav.reload()}>{say(:leave)}</button>
    </div>
  </dialog>
}
