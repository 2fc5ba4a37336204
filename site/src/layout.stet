// What the screens share.
import icons { Icon }
import ./sign_in { SignInAgain }

// Goes around every screen.
pub view Layout(children: view()) {
  <title>"Night Callouts"</title>
  if Server.session_ended { <SignInAgain/> }

  // An invisible screen keeps its typing and its scroll position.
  <div class.signed-out={Server.session_ended}>children()</div>

  // The last title wins, and the screen's may be private.
  if Server.session_ended { <title>"Sign in again"</title> }
}

// Goes around the screens that a visitor can reach.
pub view VisitorLayout(children: view()) in Layout { <Doorway>children()</Doorway> }

pub view Doorway(children: view()) {
  <main class="flow narrow">
    <div class="doorway-brand">
      <Icon name={icons.moon_star}/>
      <strong>"Night Callouts"</strong>
      <p class="muted">"Claim for the night's calls, and know when you've rested enough."</p>
    </div>
    children()
  </main>
}

// An input and its label. If what's typed is refused, Stet puts the reason after the label, inside
// the div.
pub view Field(label: Str, ...input) {<div><label>{label} <input .../></label></div>}

// One figure in a <dl class="stats">.
pub view Stat(label: Str, figure: Str, detail: Str) {
  <div><dt>{label}</dt><dd class="figure">{figure}</dd><dd class="detail">{detail}</dd></div>
}

pub view SaveOrCancel(label: Str = "Save", on.cancel) {
  <footer>
    <button type="button" on.click={on.cancel()}>"Cancel"</button>
    <button class="primary">{label}</button>
  </footer>
}

pub view BackLink(children: view(), ...a) {
  <a class="back" ...><Icon name={icons.arrow_left}/>children()</a>
}
