import ./views/glass { Glass }

view Page() {
  <main class="dark">
    <h1>"A Size Too Tight"</h1>
    <Glass/>
  </main>
}
