// Ways to take a libretto away, and the page for one that has come by a link.
import browser
import icons { Icon }
import widgets/toasts
import ../rules/opera { Opera }
import ../rules/ticket
import ./libretto { Libretto }

pub view Bookstall(opera: Opera) {
  var shows_link = false
  live query = "?libretto={ticket.encode(opera)}"

  action copy_link() {
    skip if running

    if await Clipboard.write("{window.location.origin}{window.location.pathname}{@query}") {
      toasts.show("The link is copied.", kind: :success)
    } else {
      @shows_link = true
    }
  }

  <div class="row bookstall">
    <button class="ghost" on.click={copy_link()}><Icon name={icons.link}/>"Copy a link"</button>
    <PrintButton/>
    if @shows_link {
      <p role="alert">
        "This browser wouldn't copy it. "
        <a href="?libretto={ticket.encode(opera)}">"Here is the link."</a>
      </p>
    }
  </div>
}

view PrintButton() {
  <button class="ghost" on.click={Window.print()}><Icon name={icons.printer}/>"Print"</button>
}

// Reading someone else's libretto leaves one's own evenings as they were.
pub view SharedLibretto(code: Str) {
  <div class="row bookstall">
    <a class="button cue" href="?">"Stage your own opera"</a>
    <PrintButton/>
  </div>
  if ticket.decode(code) is some(shared) {
    <Libretto opera={shared}/>
  } else {
    <p role="alert">"This link has been through the dishwasher, and its libretto can't be read."</p>
  }
}
