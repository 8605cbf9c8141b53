// The page. Each screen is a view with an address. To add one, write it in a file of its own and
// import that file here.
import calls { CallError }
import router
import widgets/dialog
import ../../src/sample
import ./layout { Layout }
import ./account_screen
import ./channel_picker { home_link, task_link }
import ./desk_screen
import ./home_screen
import ./outline_screen
import ./overview_screen
import ./people_screen
import ./reset_screens
import ./services_screen
import ./sign_in { SignInForm }
import ./task_screen
import ./timetables_screen

// The sample is public as soon as it's loaded, so no screen loads it without asking.
claim before Server.sample.load() { dialog.confirm returned true }

// This takes a screen's place if there's no such address, or if a query that the screen awaits is
// refused.
view ErrorPage(error: CallError) at else in Layout {
  // A withdrawn task's address has to show what's ruled out too, or a reload would undo that.
  task show_ruled_out {
    restart on router.url, channel_picker.ruled_out

    if router.segments() is ["tasks", id] and not channel_picker.is_in_address() {
      router.replace(task_link(id))
    }
  }

  // If a session has just ended, the layout is already offering a sign-in.
  if error.kind is :signed_out and not Server.session_ended {
    <SignInForm/>
  } else {
    <h1>{error.message}</h1>
    <a href={home_link()}>"See all tasks"</a>
  }
}
