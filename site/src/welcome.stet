// What a visitor sees: what the site is for, and the way in.
import icons { Icon }
import ./layout { Brand }
import ./sign_in { SignInForm }

pub view Welcome() {
  <main class="welcome">
    <div class="stack">
      <Brand/>
      <h1>"Try first. Then read the solution."</h1>
      <p>
        <Icon name={icons.pencil_line}/>
        "Solve a problem to earn its points and unlock its solution."
      </p>
      <p><Icon name={icons.flag}/>"Stuck? Give up the points, and it unlocks too."</p>
      <p><Icon name={icons.trophy}/>"Teachers set contests from problems that few have seen."</p>
    </div>
    <SignInForm/>
  </main>
}
