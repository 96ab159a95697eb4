// Where an invitation link leads.
import router
import ../../src/volunteers
import ./layout { Shell }

view JoinScreen(code: Text) at "/join/{code}" in Shell {
  live invitation = await Server.volunteers.invitation(code)

  <title>"Join {@invitation.title}"</title>
  <main class="flow narrow">
    <div class="card stack">
      <p class="muted">"{@invitation.author} invites you to test a key"</p>
      <h1>{@invitation.title}</h1>
      <p>
        "You'll borrow numbered beetles, and work through the key with each one in hand. It's the key that's on trial, and not you, so a wrong turn is as useful as a right one."
      </p>
      if not @invitation.instructions.is_blank() {
        <p class="written">{@invitation.instructions}</p>
      }
      if @invitation.trial_id is some(id) {
        <a class="button primary" href="/trials/{id}">"Open this trial"</a>
      } else if @invitation.is_closed {
        <p class="alert">"This trial has closed, so it takes no more volunteers."</p>
      } else {
        <button
          class="primary"
          on.click={
            id = await Server.volunteers.join(code)
            router.replace("/trials/{id}")
          }
        >
          "Join as a volunteer"
        </button>
      }
    </div>
  </main>
}
