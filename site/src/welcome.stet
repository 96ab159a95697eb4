// What a visitor sees at any address that needs an account.
import icons { Icon }
import ./sign_in { SignInForm }

pub view Welcome() {
  <main class="welcome">
    <div class="stack">
      <Icon name={icons.bug} class="emblem"/>
      <h1>"Beetle Key Blind Trial"</h1>
      <p class="pitch">"Find out where your key leads people astray, before it goes to print."</p>
      <ol>
        <li>"Enter your draft key, and the true species of some numbered beetles."</li>
        <li>"Lend the beetles to volunteers, who key them out without knowing the answers."</li>
        <li>"Close the trial, and see the first wrong turn of every attempt."</li>
      </ol>
    </div>
    <SignInForm/>
  </main>
}
