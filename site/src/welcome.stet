// What a visitor sees beside the form that signs them in.
import ./sign_in { SignInForm }

// It takes the place of the whole shell, so it brings its own `main`.
pub view Welcome() {
  <main class="welcome">
    <div class="sky dark stack">
      <h1>"Too Close to Call"</h1>
      <p>
        "A review panel for scarce asteroid samples. It accepts the clear winners, and draws lots among the proposals that its scores can't separate."
      </p>
      <svg viewBox="0 0 300 132" aria-hidden="true">
        <rect x="130" width="60" height="132" rx="4" fill="var(--band)"/>
        <path d="M210 16h70" stroke="var(--clear)"/>
        <path d="M150 41h90M135 66h45M80 91h75" stroke="var(--chance)"/>
        <path d="M20 116h85" stroke="var(--out)"/>
      </svg>
    </div>
    <SignInForm/>
  </main>
}
