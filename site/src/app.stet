// The page. Each screen is a view with an address, in one of the files that's imported here.
import calls { CallError }
import messages
import site
import ./account_screen
import ./firings_screen
import ./glaze_screen
import ./layout { Layout, VisitorFrame }
import ./loads_screen
import ./material_screen
import ./materials_screen
import ./my_glazes_screen
import ./new_batch_screen
import ./new_load_screen
import ./new_material_screen
import ./people_screen
import ./recipe_screens
import ./register_screen
import ./reset_screens
import ./sign_in { SignInForm }
import ./tolerance_screen

// A workshop's phone may be shared, so a half-written recipe mustn't outlast a sign-out.
const config = site.Config { erase_unsent_at_sign_out: true }

table Say | text: Literal? {
  go_home | `Go to the register`
}

Say is translated

// This takes a screen's place if there's no such address, or if a query that the screen awaits is
// refused.
view ErrorPage(error: CallError) at else in Layout {
  // If a session has just ended, the layout is already offering a sign-in.
  if error.kind is :signed_out and not Server.session_ended {
    <VisitorFrame><SignInForm/></VisitorFrame>
  } else {
    <div class="stack refusal">
      <h1>{error.message}</h1>
      <a href="/">{say(:go_home)}</a>
    </div>
  }
}
