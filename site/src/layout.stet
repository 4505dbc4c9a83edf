// What the screens share.
import avatar { Avatar }
import drafts
import icons { Icon }
import router
import widgets/dialog
import widgets/menus
import widgets/toasts
import ../../src/account { Me }
import ./sign_in { SignInAgain }

// Goes around every screen.
pub view Layout(children: view()) {
  <title>"Whole Packs"</title>
  if Server.session_ended { <SignInAgain/> }

  // An invisible screen keeps its typing and its scroll position.
  <div class.signed-out={Server.session_ended}>children()</div>
  <dialog.ConfirmDialog/>
  <toasts.ToastList/>

  // The last title wins, and the screen's may be private.
  if Server.session_ended { <title>"Sign in again"</title> }
}

// Goes around the forms that a visitor can use.
pub view NarrowLayout(children: view()) in Layout { <main class="flow narrow">children()</main> }

// Goes around the screens that need an account.
pub view Shell(children: view()) in Layout {
  live me = await Server.account.me()

  // Shows what editors, and the shopper's other devices, have done meanwhile.
  task live { await Server.follow_changes() }

  <div class="shell">
    <header>
      <a class="brand" href="/"><Icon name={icons.shopping_basket}/>"Whole Packs"</a>
      <nav aria-label="Main">
        <NavLink href="/" sections={["", "dinners"]} icon={icons.utensils}>"Dinners"</NavLink>
        <NavLink href="/cupboard" sections={["cupboard"]} icon={icons.refrigerator}>
          "Cupboard"
        </NavLink>
        <NavLink href="/list" sections={["list"]} icon={icons.list_checks}>"List"</NavLink>
        <NavLink href="/saved" sections={["saved"]} icon={icons.receipt_text}>"Saved"</NavLink>
        if @me.is_editor {
          <NavLink href="/recipes" sections={["recipes", "ingredients"]} icon={icons.chef_hat}>
            "Kitchen"
          </NavLink>
        }
      </nav>
      <AccountMenu me={@me}/>
    </header>
    <main class="flow">children() <drafts.UnsavedDrafts/></main>
  </div>
}

// Goes around the editors' two tables.
pub view KitchenLayout(children: view()) in Shell {
  <nav class="kitchen-nav" aria-label="Kitchen">
    <NavLink href="/recipes" sections={["recipes"]} icon={icons.book_open}>"Recipes"</NavLink>
    <NavLink href="/ingredients" sections={["ingredients"]} icon={icons.carrot}>
      "Ingredients"
    </NavLink>
  </nav>
  children()
}

// It's marked as current on any screen whose path begins with one of `sections`.
view NavLink(sections: [Str], icon: icons.Drawing, children: view(), ...a) {
  live section: Text = router.segments().first() else ""

  <a aria-current={if sections.has(@section) { "page" }} ...>
    <Icon name={icon}/>children()
  </a>
}

view AccountMenu(me: Me) {
  <div class="row">
    <menus.Menu class="ghost" aria-label="Account menu">
      view label() {
        <Avatar name={me.name}/><span class="wide-only">{me.name}</span>
      }
      <menus.MenuLink href="/account">"Your account"</menus.MenuLink>
      if me.is_admin { <menus.MenuLink href="/people">"People"</menus.MenuLink> }
      <menus.MenuItem on.click={Server.sign_out("/")}>"Sign out"</menus.MenuItem>
    </menus.Menu>
  </div>
}

// An input and its label. If what's typed is refused, Stet puts the reason after the label, inside
// the div.
pub view Field(label: Str, hint: Str = "", ...input) {
  <div>
    <label>{label} <input .../></label>
    if not hint.is_empty() { <small class="hint">{hint}</small> }
  </div>
}
