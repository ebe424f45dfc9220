// The frame around every screen that needs an account.
import avatar { Avatar }
import icons { Icon }
import router
import widgets/dialog
import widgets/toasts
import ../../src/account
import ../../src/people
import ../../src/sitting
import ./layout { Brand, Layout }
import ./problem_drafts

pub view Shell(children: view()) in Layout {
  live me = await Server.account.me()

  // Shows what other people have done meanwhile.
  task live { await Server.follow_changes() }

  <div class="shell">
    <header>
      <Brand/>
      <nav>
        if @me.role is :teacher | :admin {
          <Section path="families"><Icon name={icons.shapes}/>"Families"</Section>
          <Section path="problems"><Icon name={icons.list}/>"Problems"</Section>
          <Section path="contests"><Icon name={icons.trophy}/>"Contests"</Section>
          <Section path="students"><Icon name={icons.graduation_cap}/>"Students"</Section>
          <Section path="people"><Icon name={icons.user_cog}/>"People"<WaitingBadge/></Section>
        } else if @me.role is :student {
          <Section path="practice"><Icon name={icons.pencil_line}/>"Practice"</Section>
          <Section path="standings"><Icon name={icons.medal}/>"Standings"</Section>
          <EnteredSection/>
        }
      </nav>
      <div class="row">
        <a class="me" href="/account" aria-label="Your account">
          <Avatar name={@me.name}/>
          <span class="wide-only">{@me.name}</span>
        </a>
        <button class="ghost small" on.click={sign_out()}>"Sign out"</button>
      </div>
    </header>
    <main class="flow">children()</main>
  </div>
  <dialog.ConfirmDialog/>
  <toasts.ToastList/>
}

fn sign_out() {
  problem_drafts.discard_all()
  Server.sign_out("/")
}

view Section(path: Str, children: view()) {
  <a href="/{path}" aria-current={if router.segments().first() == path { "page" }}>
    children()
  </a>
}

// A student who has never been an entrant sees no sign of contests.
view EnteredSection() {
  live mine = Server.sitting.mine()

  if @mine is some(mine) and not mine.is_empty() {
    <Section path="my-contests"><Icon name={icons.trophy}/>"Contests"</Section>
  }
}

view WaitingBadge() {
  live waiting = Server.people.waiting_count()

  if @waiting is some(count) and count > 0 {
    <span class="badge warning waiting">"{count}"<span class="sr-only">" waiting"</span></span>
  }
}
