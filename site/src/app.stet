import router
import widgets/dialog
import widgets/tabs
import widgets/toasts
import widgets/tooltips
import ./art/paints { Paints }
import ./evening
import ./notices
import ./views/bookstall { Bookstall, SharedLibretto }
import ./views/choices { Choices }
import ./views/libretto { Libretto }
import ./views/notice { Notice }
import ./views/prompt_book { PromptBook }
import ./views/stage { Stage }
import ./views/toolbar { Toolbar }

table Screen | label: Str {
  stage      | "Stage"
  libretto   | "Libretto"
}

view Page() {
  <div class="house dark">
    <Paints/>
    if router.query("libretto") is some(code) {
      <header class="masthead"><h1>"The Cutlery Drawer Opera"</h1></header>
      <main><SharedLibretto code={code}/></main>
    } else {
      <Theater/>
    }
    <toasts.ToastList/>
    <dialog.ConfirmDialog/>
    <tooltips.Tooltips/>
  </div>
}

view Theater() {
  var screen = Screen.stage

  fn open_libretto() {
    @screen = :libretto
    Window.scroll_to("masthead")
  }

  <header id="masthead" class="masthead">
    <h1>"The Cutlery Drawer Opera"</h1>
    <p>"{evening.performance.night.day}: "<cite>{evening.performance.night.title}</cite></p>
    <tabs.Tabs
      id="screens"
      aria-label="View"
      items={Screen.all}
      selected={@screen}
      on.select={@screen = value}
    >
      view label(item) { {item.label} }
    </tabs.Tabs>
    <Toolbar on.curtain_up={@screen = :stage}/>
  </header>
  <main>
    if notices.current is some(loss) { <Notice key={loss} loss={loss}/> }
    <tabs.Panel id="screens" class="screen">
      match @screen {
        :stage => <div class="auditorium">
          <Stage/><Choices on.read={open_libretto()}/><PromptBook/>
        </div>
        :libretto => {
          <Bookstall opera={evening.performance}/>
          <Libretto opera={evening.performance}/>
        }
      }
    </tabs.Panel>
  </main>
}
