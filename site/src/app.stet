import ./views/stage { Stage }

view Page() {
  <main class="app dark"><Stage/></main>
}
