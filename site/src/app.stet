import ./art/paints { Paints }
import ./art/tableau { Tableau }
import ./rules/opera { Opera }

view Page() {
  <main>
    <Paints/>
    <h1>"The Cutlery Drawer Opera"</h1>
    <Tableau scene={Opera(:monday).latest()} act={:first} singing={[:solo(:zuppo)]}/>
  </main>
}
