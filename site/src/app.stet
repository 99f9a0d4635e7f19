import ./stage { Stage }

view Page() {
  <main class="dark room">
    <Stage/>
  </main>
}
