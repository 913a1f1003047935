// The K Would Like a Word: draw a parade route that lets a silent letter save up its breath.
import ./keys
import ./views/controls { Controls }
import ./views/invitation { Invitation }
import ./views/lettering { Written }
import ./views/notebook { Notebook }
import ./views/town_map { TownMap }

view Page() {
  <main on.keydown={keys.press(event)}>
    <header><Title/></header>
    <div class="party">
      <Invitation/>
      <div class="stage"><TownMap/></div>
      <Controls/>
      <Notebook/>
    </div>
  </main>
}

view Title() {
  <h1>
    <Written text="The"/>" "
    <span class="red"><Written text="K"/></span>" "
    <Written text="Would"/>" "
    <Written text="Like"/>" "<Written text="a"/>" "<Written text="Word"/>
  </h1>
}
