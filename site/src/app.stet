import ./art/paints { Paints }
import ./art/utensils { Portrait }
import ./rules/cast { Singer }

view Page() {
  <main>
    <Paints/>
    <h1>"The Cutlery Drawer Opera"</h1>
    <ul class="row">
      for who in Singer.all {
        <li><Portrait who={who} mood={:happy}/>"{who.title}, {who.voice}"</li>
      }
    </ul>
  </main>
}
