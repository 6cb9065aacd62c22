// What goes around the screens.
import drafts
import icons { Icon }
import locale
import messages
import router
import widgets/dialog
import widgets/toasts
import ../../src/account
import ../../src/rounds
import ./links { in_chosen_district, in_chosen_round }
import ./round_choice { RoundNotice }
import ./sign_in { SignInAgain }
import ./sign_out { sign_out }
import ./words

table Say      | text: Literal? {
  settings     | `Settings`
  changes      | `Changes`
  my_community | `My community`
  people       | `People`
  your_account | `Your account`
  sign_out     | `Sign out`
}

Say is translated

// Goes around every screen.
pub view Layout(children: view()) {
  <title>{words.say(:app_name)}</title>

  // An invisible screen keeps its typing and its scroll position.
  <div class.signed-out={Server.session_ended}>
    children()
    <dialog.ConfirmDialog/>
    <toasts.ToastList/>
  </div>

  // This comes last so that its title wins, since the screen's may be private.
  if Server.session_ended { <SignInAgain/> }
}

// Goes around the screens that need an account.
pub view Shell(children: view()) in Layout {
  live me = await Server.account.me()

  task live { await Server.follow_changes() }

  <div class="shell">
    <header>
      <a class="brand" href={in_chosen_district("/")} aria-label={words.say(:app_name)}>
        <Logo/><span>{words.say(:app_name)}</span>
      </a>
      <nav>
        <NavLink section="slopes" href="/" icon={icons.trending_down} label={words.say(:slopes)}/>
        <NavLink
          section="changes"
          href="/changes"
          icon={icons.arrow_up_down}
          label={say(:changes)}
        />
        if @me.only_community is some(id) {
          <NavLink
            section="communities"
            href="/communities/{id}"
            icon={icons.map_pin}
            label={say(:my_community)}
          />
        } else {
          <NavLink
            section="communities"
            href="/communities"
            icon={icons.map_pin}
            label={words.say(:communities)}
          />
        }
        <NavLink
          section="field-sheet"
          href="/field-sheet"
          icon={icons.printer}
          label={words.say(:field_sheet)}
        />
        if @me.role is :coordinator {
          <NavLink
            section="settings"
            href="/settings"
            icon={icons.list_checks}
            label={say(:settings)}
          />
          <NavLink section="people" href="/people" icon={icons.users} label={say(:people)}/>
        }
      </nav>
      <div class="row">
        <LanguageLink/>
        <a class="button ghost" href={in_chosen_round("/account")} aria-label={say(:your_account)}>
          <Icon name={icons.circle_user}/>
          <span class="my-name">{@me.name}</span>
        </a>
        <button
          class="ghost icon"
          aria-label={say(:sign_out)}
          title={say(:sign_out)}
          on.click={sign_out()}
        >
          <Icon name={icons.log_out}/>
        </button>
      </div>
    </header>
    <main class="flow">
      children()
      <drafts.UnsavedDrafts/>
    </main>
  </div>
}

// Goes around those of them that have no round of their own to name.
pub view WithLatestRound(children: view()) in Shell {
  live latest = await Server.rounds.one()

  if @latest.finished_on is not none { <RoundNotice round={@latest}/> }
  children()
}

view NavLink(section: Str, href: Href, icon: icons.Drawing, label: Str) {
  live is_current = (router.segments().first() else "slopes") == section
  live address = if section == "slopes" { in_chosen_district(href) } else { in_chosen_round(href) }

  <a href={@address} aria-current={if @is_current { "page" }}>
    <Icon name={icon}/>{label}
  </a>
}

// Each language is named in its own words, for someone who can't read the other.
pub view LanguageLink() {
  if locale.language().starts_with("es") {
    <a
      class="button ghost"
      href={router.with_current_query("?lang=en")}
      lang="en"
      aria-label="English"
      title="English"
    >
      "EN"
    </a>
  } else {
    <a
      class="button ghost"
      href={router.with_current_query("?lang=es")}
      lang="es"
      aria-label="Español"
      title="Español"
    >
      "ES"
    </a>
  }
}

// Three generations on a slope.
pub view Logo() {
  <svg class="logo" viewBox="0 0 32 32" aria-hidden="true">
    <rect width="32" height="32" rx="7"/>
    <polyline points="7,10 16,14 25,23"/>
    <circle cx="7" cy="10" r="3"/>
    <circle cx="16" cy="14" r="3"/>
    <circle cx="25" cy="23" r="3"/>
  </svg>
}

// An input and its label. If what's typed is refused, Stet puts the reason after the label, inside
// the div.
pub view Field(label: Str, hint: Str = "", ...input) {
  <div>
    <label>{label} <input .../></label>
    if not hint.is_empty() { <small class="muted">{hint}</small> }
  </div>
}

pub view FormButtons(on.cancel) {
  <footer>
    <button type="button" on.click={on.cancel()}>{words.say(:cancel)}</button>
    <button class="primary">{words.say(:save)}</button>
  </footer>
}

pub view BackLink(href: Href, label: Str) {
  <a class="back" href={href}><Icon name={icons.arrow_left}/>{label}</a>
}
