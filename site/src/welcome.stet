// What a visitor sees.
import icons { Icon }
import ./how_it_works { HowItWorks }
import ./sign_in { SignInForm }

pub view Welcome() {
  <hgroup>
    <Icon name={icons.megaphone}/>
    <h1>"What would make the office better?"</h1>
    <p>"Push for the ideas you love, and against the ones you dread."</p>
  </hgroup>
  <div class="columns">
    <SignInForm/>
    <HowItWorks/>
  </div>
}
