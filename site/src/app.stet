import ./views/guide { Guide }

view Page() {
  <main class="light"><Guide/></main>
}
