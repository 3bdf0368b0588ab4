// The frames around the screens.
import avatar { Avatar }
import icons { Icon }
import locale
import messages
import router
import widgets/dialog
import widgets/toasts
import ../../src/account
import ./sign_in { SignInAgain }

table Say       | text: Literal? {
  app_name      | `Glaze Book`
  sign_in_again | `Sign in again`
  sign_out      | `Sign out`
  register      | `Register`
  my_glazes     | `My glazes`
  materials     | `Materials`
  loads         | `Loads`
  firings       | `Firings`
  people        | `People`
}

Say is translated

// Goes around every screen.
pub view Layout(children: view()) {
  <title>{say(:app_name)}</title>
  if Server.session_ended { <SignInAgain/> }

  // An invisible screen keeps its typing and its scroll position.
  <div class.signed-out={Server.session_ended}>children()</div>

  // The last title wins, and the screen's may be private.
  if Server.session_ended { <title>{say(:sign_in_again)}</title> }
}

// Goes around the screens that a visitor can see.
pub view Doorway(children: view()) in Layout {
  <VisitorFrame>children()</VisitorFrame>
}

pub view VisitorFrame(children: view()) {
  <main class="flow narrow doorway">
    children()
    <LanguageLink/>
  </main>
}

// Goes around the screens that need an account.
pub view Shell(children: view()) in Layout {
  live me = await Server.account.me()

  // A new batch has to show on every screen that's open.
  task live { await Server.follow_changes() }

  <div class="shell side">
    <header>
      <a class="brand" href="/"><Icon name={icons.amphora}/>{say(:app_name)}</a>
      <nav>
        <NavLink to="/"><Icon name={icons.book_open}/>{say(:register)}</NavLink>
        <NavLink to="/glazes"><Icon name={icons.paint_bucket}/>{say(:my_glazes)}</NavLink>
        <NavLink to="/materials"><Icon name={icons.mountain}/>{say(:materials)}</NavLink>
        <NavLink to="/loads"><Icon name={icons.layers}/>{say(:loads)}</NavLink>
        if @me.is_keeper {
          <NavLink to="/firings"><Icon name={icons.flame}/>{say(:firings)}</NavLink>
          <NavLink to="/people"><Icon name={icons.users}/>{say(:people)}</NavLink>
        }
      </nav>
      <div class="row own">
        <LanguageLink/>
        <a class="me" href="/account" aria-label={@me.name}>
          <Avatar name={@me.name}/>
          <span class="wide-only">{@me.name}</span>
        </a>
        <button class="ghost icon end" aria-label={say(:sign_out)} on.click={Server.sign_out("/")}>
          <Icon name={icons.log_out}/>
        </button>
      </div>
    </header>
    <main class="flow">children()</main>
  </div>
  <dialog.ConfirmDialog/>
  <toasts.ToastList/>
}

// Anyone but a keeper gets the error page in place of a screen that's in this.
pub view KeepersOnly(children: view()) in Shell {
  live is_keeper = await Server.account.check_keeper()

  if @is_keeper { children() }
}

// Each language is named in its own words, for someone who can't read the other.
view LanguageLink() {
  if locale.language().starts_with("vi") {
    <a class="language" href={in_language("en")} lang="en">"English"</a>
  } else {
    <a class="language" href={in_language("vi")} lang="vi">"Tiếng Việt"</a>
  }
}

// The rest of the address stays, since it may hold a search or the code from a mailed link.
fn in_language(language: Str) -> Href {
  code = router.fragment()
  router.with_current_query(
    if code.is_empty() { "?lang={language}" } else { "?lang={language}#{code}" }
  )
}

view NavLink(to: Href, children: view()) {
  live is_current = "/{router.segments().first() else ""}" == "{to}"

  <a href={to} aria-current={if @is_current { "page" }}>
    children()
  </a>
}

// An input and its label. If what's typed is refused, Stet puts the reason after the label, inside
// the div.
pub view Field(label: Str, ...input) {<div><label>{label} <input .../></label></div>}

// A screen's title, what it's for, and its buttons.
pub view Heading(title: Str, about: Str = "", children: view()) {
  <title>{title}</title>
  <header>
    <hgroup>
      <h1>{title}</h1>
      if not about.is_empty() { <p>{about}</p> }
    </hgroup>
    children()
  </header>
}
