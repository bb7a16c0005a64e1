import widgets/tooltips
import ./coach { Coach }
import ./stage { Stage }
import ./supplies { Bowl }

view Page() {
  <div class="workshop dark">
    <header><h1>"Nip a Mosaic Dolphin"</h1></header>
    <main>
      <Stage/>
      <footer><Coach/></footer>
    </main>
    <aside><Bowl/></aside>
    <tooltips.Tooltips/>
  </div>
}
