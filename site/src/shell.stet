// The frame around every screen that needs an account.
import avatar { Avatar }
import calls
import drafts
import icons { Icon }
import router
import widgets/dialog
import widgets/toasts
import ../../src/account
import ../../src/people
import ../../src/sitting
import ./layout { Brand, Layout }

pub view Shell(children: view()) in Layout {
  live me = await Server.account.me()

  // Shows what other people have done meanwhile.
  task live { await Server.follow_changes() }

  <div class="shell">
    <header>
      <Brand/>
      <nav>
        if @me.role is :teacher | :admin {
          <Section path="families"><Icon name={icons.shapes}/>"Families"</Section>
          <Section path="problems"><Icon name={icons.list}/>"Problems"</Section>
          <Section path="contests"><Icon name={icons.trophy}/>"Contests"</Section>
          <Section path="students"><Icon name={icons.graduation_cap}/>"Students"</Section>
          <Section path="people"><Icon name={icons.user_cog}/>"People"<WaitingBadge/></Section>
        } else if @me.role is :student {
          <Section path="practice"><Icon name={icons.pencil_line}/>"Practice"</Section>
          <Section path="standings"><Icon name={icons.medal}/>"Standings"</Section>
          <EnteredSection/>
        }
      </nav>
      <div class="row">
        <a class="me" href="/account" aria-label="Your account">
          <Avatar name={@me.name}/>
          <span class="wide-only">{@me.name}</span>
        </a>
        <button class="ghost small" on.click={sign_out()}>"Sign out"</button>
      </div>
    </header>
    <main class="flow">children()</main>
  </div>
  <dialog.ConfirmDialog/>
  <toasts.ToastList/>
}

// The setting `erase_unsent_at_sign_out` isn't used, since it also erases the drafts when a session
// runs out.
fn sign_out() {
  for draft in drafts.all { drafts.discard(draft) }
  Server.sign_out("/")
}

// `discard` leaves a draft whose save is still on its way. Drafts are all that this area holds.
task erase_drafts_being_sent {
  await calls.at_sign_out(() => {
    for key in Storage.keys(:unsent) { _ = Storage.set(:unsent, key, none) }
  })
}

view Section(path: Str, children: view()) {
  <a href="/{path}" aria-current={if router.segments().first() == path { "page" }}>
    children()
  </a>
}

// A student who has never been an entrant sees no sign of contests.
view EnteredSection() {
  live mine = Server.sitting.mine()

  if @mine is some(mine) and not mine.is_empty() {
    <Section path="my-contests"><Icon name={icons.trophy}/>"Contests"</Section>
  }
}

view WaitingBadge() {
  live waiting = Server.people.waiting_count()

  if @waiting is some(count) and count > 0 {
    <span class="badge warning waiting">"{count}"<span class="sr-only">" waiting"</span></span>
  }
}
