import widgets/tooltips
import ./art/paints { Paints }
import ./evening
import ./views/choices { Choices }
import ./views/prompt_book { PromptBook }
import ./views/stage { Stage }

view Page() {
  <div class="house dark">
    <Paints/>
    <header class="masthead">
      <h1>"The Cutlery Drawer Opera"</h1>
      <p>"{evening.performance.night.day}: "<cite>{evening.performance.night.title}</cite></p>
    </header>
    <main class="auditorium">
      <Stage/>
      <Choices/>
      <PromptBook/>
    </main>
    <tooltips.Tooltips/>
  </div>
}
