// What a visitor sees: how the app works, and the form for signing in.
import ./sign_in { SignInForm }

pub view Welcome() {
  <main class="welcome">
    <div class="stack">
      <h1>"Answer," <br/> <em>"argue,"</em> <br/> "answer again."</h1>
      <ol>
        <li><strong>"Answer on your own."</strong> " No classmate sees what you chose."</li>
        <li><strong>"Argue it out"</strong> " with someone who chose differently."</li>
        <li>
          <strong>"Answer again."</strong>
          " Your teacher sees who moved, and which misunderstandings survived."
        </li>
      </ol>
    </div>
    <SignInForm/>
  </main>
}
