// Sends each person to their own first screen, as soon as they've been let in.
import icons { Icon }
import router
import ../../src/account
import ./shell { Shell }

view HomeScreen() at "/" in Shell {
  live me = await Server.account.me()

  task move_on {
    restart on @me

    match @me.role {
      :waiting => {}
      :student => router.replace("/practice")
      :teacher | :admin => router.replace("/families")
    }
  }

  if @me.role is :waiting {
    <div class="empty">
      <Icon name={icons.hourglass}/>
      <h1>"Nearly there"</h1>
      <p>"A teacher has to let you in. This page will move on by itself when they have."</p>
    </div>
  }
}
