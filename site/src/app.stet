import ./floor { Floor }

view Page() {
  <main class="dark">
    <header class="masthead"><h1>"The Strobe Lamp Mill"</h1></header>
    <div class="workshop"><div class="stage"><Floor/></div></div>
  </main>
}
