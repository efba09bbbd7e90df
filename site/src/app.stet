// The page. Each screen is a view with an address. To add one, write it in a file of its own and
// import that file here.
import calls { CallError }
import locale
import site
import ./layout { Doorway, Porch }
import ./account_screen
import ./dish_screens
import ./dishes_screen
import ./kitchen_screen
import ./meals_screen
import ./new_meal_screen
import ./people_screen
import ./plan_screen
import ./reset_screens
import ./sign_in { SignInForm }
import ./timetable_screen
import ./words

// A browser's rules for a place's clocks can differ from the server's, which read the typed times.
// So the page never asks it what a clock shows at some moment.
claim never uses locale.moment_time
claim never uses locale.local_date
claim never uses locale.utc_offset
claim never uses locale.moment_at

// data_table has these two in its code for cells, though its one table here shows no moment that
// way.
claim never uses locale.date_time except [dishes_screen.DishesScreen, words.date_and_time]
claim never uses locale.moment_date except [dishes_screen.DishesScreen]

// The page's settings, which an ordinary app leaves as they are.
const config = site.Config {}

// This takes a screen's place if there's no such address, or if a query that the screen awaits is
// refused.
view ErrorPage(error: CallError) at else in Doorway {
  // If a session has just ended, the layout is already offering a sign-in.
  if error.kind is :signed_out and not Server.session_ended {
    // This takes the place of the Shell, which was refused, so it needs a frame of its own.
    <Porch><SignInForm/></Porch>
  } else {
    <h1>{error.message}</h1>
    <a href="/">"Go to the meals"</a>
  }
}
