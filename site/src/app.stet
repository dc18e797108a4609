// The page. Each screen is a view with an address. To add one, write it in a file of its own and
// import that file here.
import calls { CallError }
import router
import site
import ../../src/account
import ../../src/diary
import ./layout { Layout, Porch, Shell }
import ./account_screen
import ./diary_screen
import ./people_screen
import ./reset_screens
import ./return_screen
import ./review_screen
import ./search_screen
import ./sign_in { SignInForm }
import ./ward_screen
import ./ward_year_screen
import ./watch_screen
import ./year_screen

// A commissioner's family may share their device, so a sign-out leaves nothing on it.
const config = site.Config { erase_unsent_at_sign_out: true }

// Nor does any screen put anything there. This doesn't cover the typing that a page keeps by
// itself, which `Shell` turns off for a commissioner.
claim never uses Storage

// Without its form's id, the server couldn't tell that a visit had been written.
claim before Server.diary.add(_, form_id) { form_id is not none }
claim before Server.diary.add_round(_, form_id) { form_id is not none }

// Sends each person to the screen where their work is.
view Home() at "/" in Shell {
  live me = await Server.account.me()

  task go_on {
    router.replace(if @me.role is :commissioner { "/diary" } else { "/ward" })
  }

  <main></main>
}

// This takes a screen's place if there's no such address, or if a query that the screen awaits is
// refused.
view ErrorPage(error: CallError) at else in Layout {
  <Porch>
    // If a session has just ended, the layout is already offering a sign-in.
    if error.kind is :signed_out and not Server.session_ended {
      <SignInForm/>
    } else {
      <div class="card stack">
        <h1 class="refusal">{error.message}</h1>
        <a href="/">"Go to the first screen"</a>
      </div>
    }
  </Porch>
}
