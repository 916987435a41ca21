// What a visitor sees.
import icons { Icon }
import ./sign_in { SignInForm }

pub view Welcome() {
  <main>
    <div class="stack pitch">
      <Icon name={icons.sunrise} class="sun"/>
      <h1>"There on Day One"</h1>
      <p class="lead">"Every new hire gets a buddy who will actually be in the building."</p>
      <p>
        "Starting soon? Open the link in your invitation. To volunteer as a buddy, create an account."
      </p>
    </div>
    <div class="form"><SignInForm/></div>
  </main>
}
