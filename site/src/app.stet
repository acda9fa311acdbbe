import ./board { Board }

view Page() {
  <main class="game light">
    <header><h1>"The Enormous Crumb"</h1></header>
    <div class="stage"><Board/></div>
  </main>
}
