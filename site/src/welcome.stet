// What a visitor sees: what the app is for, beside the sign-in form.
import icons { Icon }
import ./layout { Logo }
import ./sign_in { SignInForm }

pub view Welcome() {
  <main>
    <div class="pitch">
      <h1><Logo/>"Who Has This Pupil"</h1>
      <p>"A roll call for school trips. Every pupil has one adult, all day long."</p>
      <ul>
        <li>
          <Icon name={icons.arrow_right_left}/>
          "A child stays yours until the next adult sees them and accepts."
        </li>
        <li>
          <Icon name={icons.list_checks}/>"Call a roll at any time, and watch each group count in."
        </li>
        <li><Icon name={icons.eye}/>"If someone is missing, see who saw them last, and when."</li>
      </ul>
    </div>
    <SignInForm/>
  </main>
}
