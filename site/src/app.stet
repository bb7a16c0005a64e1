import ./stage { Stage }

view Page() {
  <div class="workshop dark">
    <header><h1>"Nip a Mosaic Dolphin"</h1></header>
    <main><Stage/></main>
  </div>
}
