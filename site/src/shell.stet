// The frame around the screens that need an account.
import avatar { Avatar }
import icons { Icon }
import router
import widgets/dialog
import widgets/toasts
import ../../src/account
import ../../src/review
import ./layout { Layout }

pub view Shell(children: view()) in Layout {
  live me = await Server.account.me()
  live counts = await Server.review.counts()

  task live { await Server.follow_changes() }

  <div class="shell">
    <header>
      <a class="brand" href="/"><Icon name={icons.moon_star}/>"Night Callouts"</a>
      <nav>
        <NavLink section="">
          <Icon name={icons.moon}/>
          "My nights"
          <Count number={@counts.returned} title="Returned to you"/>
        </NavLink>
        <NavLink section="due-back"><Icon name={icons.sunrise}/>"Due back"</NavLink>
        if @me.is_supervisor {
          <NavLink section="review">
            <Icon name={icons.inbox}/>
            "Review"
            <Count number={@counts.waiting} title="Waiting for you"/>
          </NavLink>
          <NavLink section="payroll"><Icon name={icons.banknote}/>"Payroll"</NavLink>
        }
        <NavLink section="agreement"><Icon name={icons.scroll_text}/>"Agreement"</NavLink>
        if @me.is_supervisor {
          <NavLink section="people"><Icon name={icons.users}/>"People"</NavLink>
        }
      </nav>
      <div class="row">
        <a href="/account" class="button ghost" aria-label="Your account">
          <Avatar name={@me.name}/>
          <span class="my-name">{@me.name}</span>
        </a>
        <button
          class="ghost icon"
          aria-label="Sign out"
          title="Sign out"
          on.click={Server.sign_out("/")}
        >
          <Icon name={icons.log_out}/>
        </button>
      </div>
    </header>
    <main class="flow">children()</main>
  </div>
  <dialog.ConfirmDialog/>
  <toasts.ToastList/>
}

view NavLink(section: Str, children: view()) {
  <a
    href={if section.is_empty() { "/" } else { "/{section}" }}
    aria-current={if (router.segments().first() else "") == section { "page" }}
  >
    children()
  </a>
}

view Count(number: Int, ...span) {if number > 0 { <span class="count" ...>"{number}"</span> }}
