import widgets/tooltips
import ./coach { Coach }
import ./nippers { Nippers }
import ./scores { Scores }
import ./stage { Stage }
import ./supplies { Bowl, Tray }

view Page() {
  <div class="workshop dark">
    <header><h1>"Nip a Mosaic Dolphin"</h1><Scores/></header>
    <main>
      <Stage/>
      <footer><Coach/></footer>
    </main>
    <aside><Nippers/><Bowl/><Tray/></aside>
    <tooltips.Tooltips/>
  </div>
}
