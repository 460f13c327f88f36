import ./artwork { Artwork }
import ./picture
import ./scene

view Page() {
  live shown = picture.opening()

  <main>
    <Artwork clouds={scene.compose(@shown.puffs, @shown.sun)} sun={@shown.sun}/>
  </main>
}
